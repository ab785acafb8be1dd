import icons { Icon }
import locale
import messages
import widgets/dialog
import widgets/tabs
import widgets/toasts
import ./views/agreements_step { AgreementsStep }
import ./views/exempt_words { ExemptStep }
import ./views/pattern_cards { PatternsStep }
import ./views/reading { WithPreview }
import ./views/shared_text { SharedTextStep }
import ./views/side_by_side { SideBySideStep }
import ./views/style_sheet { StyleSheetStep }
import ./views/texts { TextsStep }
import ./views/unreadable { UnreadableNotice }
import ./views/word_cards { WordsStep }
import ./workspace

table Say          | text: Literal? {
  title            | `Two Spellings, One Reader`
  undo             | `Undo`
  redo             | `Redo`
  steps            | `Steps`
  texts            | `Texts`
  side_by_side     | `Side by side`
  patterns         | `Patterns`
  exempt           | `Exempt words`
  words            | `Word differences`
  shared_text      | `Shared text`
  style_sheet      | `Style sheet`
  agreements       | `Agreements`
  next(step: Text) | `Next: {step}`
  go_on_alone      | `Go on with one version`
  needs_texts      | `There’s nothing to compare until both versions of the story are in.`
  needs_story      | `This step needs a story, in one version or two.`
  add_texts        | `Add the texts`
}

Say is translated

// `needs` is how many versions of the story have to be in.
table Step     | label: Say    | needs: Int {
  texts        | :texts        | 0
  side_by_side | :side_by_side | 2
  patterns     | :patterns     | 2
  exempt       | :exempt       | 1
  words        | :words        | 2
  shared_text  | :shared_text  | 1
  style_sheet  | :style_sheet  | 2
  agreements   | :agreements   | 0
}

// A story that has one version passes over the steps that compare two. At the first step, its other
// version may be yet to come.
fn Step.next(self, has_one_text: Bool) -> Step? {
  passes_over = has_one_text and self != :texts
  Step.all.first_where(it => Int(it) > Int(self) and not (passes_over and it.needs == 2))
}

var step = Step.texts

fn go_to(next: Step) {
  @step = next
  Window.focus("step")
  Window.scroll_to("top")
}

view Page() {
  <div class="page" id="top">
    <header>
      <h1><img src="/icon.svg" alt="" width="32" height="32"/>{say(:title)}</h1>
      <div class="row tools">
        <OtherLanguage/>
        <button class="ghost" disabled={not workspace.can_undo} on.click={workspace.undo_step()}>
          <Icon name={icons.undo_2}/>{say(:undo)}
        </button>
        <button class="ghost" disabled={not workspace.can_redo} on.click={workspace.redo_step()}>
          <Icon name={icons.redo_2}/>{say(:redo)}
        </button>
      </div>
    </header>
    <main>
      <UnreadableNotice/>
      <tabs.Tabs
        id="steps"
        class="steps"
        aria-label={say(:steps)}
        items={Step.all}
        selected={@step}
        on.select={@step = value}
      >
        view label(tab) { {say(tab.label)} }
      </tabs.Tabs>
      <tabs.Panel id="steps"><div id="step" tabindex="-1"><CurrentStep/></div></tabs.Panel>
      if @step.next(workspace.has_one_text) is some(next) {
        <footer>
          if @step == :texts and workspace.has_one_text {
            <button on.click={go_to(:exempt)}>{say(:go_on_alone)}</button>
          }

          <button
            class="primary"
            disabled={workspace.versions.size < next.needs}
            on.click={go_to(next)}
          >
            {say(:next(say(next.label)))}<Icon name={icons.arrow_right}/>
          </button>
        </footer>
      }
    </main>
    <dialog.ConfirmDialog/>
    <toasts.ToastList/>
  </div>
}

// Each language is a document of its own. A static host goes by the path, and Stet's own server by
// the query.
view OtherLanguage() {
  if locale.language() == "es" {
    <a class="button ghost" href="/?lang=en" lang="en">"English"</a>
  } else {
    <a class="button ghost" href="/index.es.html?lang=es" lang="es">"Castellano"</a>
  }
}

view CurrentStep() {
  if workspace.versions.size < @step.needs {
    <div class="empty">
      <p>
        {say(if @step.needs == 2 { :needs_texts } else { :needs_story })}
      </p>
      <button on.click={go_to(:texts)}>{say(:add_texts)}</button>
    </div>
    return
  }

  match @step {
    :texts => <TextsStep on.sample={go_to(:side_by_side)}/>
    :side_by_side => <SideBySideStep/>
    :patterns => <WithPreview><PatternsStep/></WithPreview>
    :exempt => <WithPreview><ExemptStep/></WithPreview>
    :words => <WithPreview><WordsStep/></WithPreview>
    :shared_text => <SharedTextStep/>
    :style_sheet => <StyleSheetStep/>
    :agreements => <AgreementsStep/>
  }
}
