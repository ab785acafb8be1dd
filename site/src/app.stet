import icons { Icon }
import locale
import messages
import widgets/dialog
import widgets/tabs
import widgets/toasts
import ./views/agreements_step { AgreementsStep }
import ./views/exempt_words { ExemptStep }
import ./views/pattern_cards { PatternsStep }
import ./views/reading { WithPreview }
import ./views/shared_text { SharedTextStep }
import ./views/side_by_side { SideBySideStep }
import ./views/style_sheet { StyleSheetStep }
import ./views/texts { TextsStep }
import ./views/unreadable { UnreadableNotice }
import ./views/word_cards { WordsStep }
import ./workspace

table Say          | text: Literal? {
  title            | `Two Spellings, One Reader`
  undo             | `Undo`
  redo             | `Redo`
  steps            | `Steps`
  texts            | `Texts`
  side_by_side     | `Side by side`
  patterns         | `Patterns`
  exempt           | `Exempt words`
  words            | `Word differences`
  shared_text      | `Shared text`
  style_sheet      | `Style sheet`
  agreements       | `Agreements`
  next(step: Text) | `Next: {step}`
  needs_texts      | `There’s nothing to compare until both versions of the story are in.`
  add_texts        | `Add the texts`
}

Say is translated

table Step     | label: Say {
  texts        | :texts
  side_by_side | :side_by_side
  patterns     | :patterns
  exempt       | :exempt
  words        | :words
  shared_text  | :shared_text
  style_sheet  | :style_sheet
  agreements   | :agreements
}

fn Step.is_ready(self, versions: Int) -> Bool { self is :texts | :agreements or versions == 2 }

var step = Step.texts

fn go_to(next: Step) {
  @step = next
  Window.focus("step")
  Window.scroll_to("top")
}

view Page() {
  <div class="page" id="top">
    <header>
      <h1><img src="/icon.svg" alt="" width="32" height="32"/>{say(:title)}</h1>
      <div class="row tools">
        <OtherLanguage/>
        <button class="ghost" disabled={not workspace.can_undo} on.click={workspace.undo_step()}>
          <Icon name={icons.undo_2}/>{say(:undo)}
        </button>
        <button class="ghost" disabled={not workspace.can_redo} on.click={workspace.redo_step()}>
          <Icon name={icons.redo_2}/>{say(:redo)}
        </button>
      </div>
    </header>
    <main>
      <UnreadableNotice/>
      <tabs.Tabs
        id="steps"
        class="steps"
        aria-label={say(:steps)}
        items={Step.all}
        selected={@step}
        on.select={@step = value}
      >
        view label(tab) { {say(tab.label)} }
      </tabs.Tabs>
      <tabs.Panel id="steps"><div id="step" tabindex="-1"><CurrentStep/></div></tabs.Panel>
      if Step.all.get(Int(@step) + 1) is some(next) {
        <footer>
          <button
            class="primary"
            disabled={not next.is_ready(workspace.versions.size)}
            on.click={go_to(next)}
          >
            {say(:next(say(next.label)))}<Icon name={icons.arrow_right}/>
          </button>
        </footer>
      }
    </main>
    <dialog.ConfirmDialog/>
    <toasts.ToastList/>
  </div>
}

// Each language is a document of its own. A static host goes by the path, and Stet's own server by
// the query.
view OtherLanguage() {
  if locale.language() == "es" {
    <a class="button ghost" href="/?lang=en" lang="en">"English"</a>
  } else {
    <a class="button ghost" href="/index.es.html?lang=es" lang="es">"Castellano"</a>
  }
}

view CurrentStep() {
  if not @step.is_ready(workspace.versions.size) {
    <div class="empty">
      <p>{say(:needs_texts)}</p>
      <button on.click={go_to(:texts)}>{say(:add_texts)}</button>
    </div>
    return
  }

  match @step {
    :texts => <TextsStep on.sample={go_to(:side_by_side)}/>
    :side_by_side => <SideBySideStep/>
    :patterns => <WithPreview><PatternsStep/></WithPreview>
    :exempt => <WithPreview><ExemptStep/></WithPreview>
    :words => <WithPreview><WordsStep/></WithPreview>
    :shared_text => <SharedTextStep/>
    :style_sheet => <StyleSheetStep/>
    :agreements => <AgreementsStep/>
  }
}
