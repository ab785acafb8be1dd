// The first step, where the two versions are pasted and the letter groups are declared.
import icons { Icon }
import messages
import uploads
import widgets/combobox { MultiSelect, Option }
import widgets/dialog
import ../rules/groups { split_letters }
import ../rules/letter_alignment { align_letters }
import ../rules/letters { is_group, key_of }
import ../rules/samples
import ../rules/sides { Both, Side }
import ../workspace
import ./parts { SideTag, Tiles, version_name }

table Say                      | text: Literal? {
  headline                     | `One Quechua story, two ways to write it`
  pitch                        | `Paste both versions, and see them lined up letter by letter. Settle each spelling convention once, and save the discussion for the words that really differ. Neither spelling is wrong, and nothing changes until you choose.`
  try_sample                   | `Try a sample:`
  vowels_sample                | `Three or five vowels`
  spanish_sample               | `Spanish-style letters`
  paste_here                   | `Paste the story here, or drop a text file`
  open_file                    | `Open a file`
  open_file_for(version: Text) | `Open a file for {version}`
  unreadable                   | `That file isn’t plain UTF-8 text. Open it in its own program, and paste the story here.`
  one_version                  | `If the story has just one version, paste it in either box. Your agreements will propose spellings for it.`
  groups                       | `Groups that count as one letter`
  groups_hint                  | `These are never split. To add one, such as «hu» or «cc», type it and press Enter.`
  not_a_group(entry: Text)     | `«{entry}» wasn’t added. A group is a letter followed by more letters or an apostrophe.`
  next_story                   | `Next story, same choices`
  start_over                   | `Start over`
  privacy                      | `Your work is saved in this browser, and is sent nowhere.`
  erase_question               | `Erase the texts, the letter groups that you added, your agreements and every choice?`
  erase_texts_question         | `Erase both versions of this story? Each choice about words that only one version has will be forgotten. Your other choices and letter groups are kept.`
  erase_story_question         | `Erase this story, and what you decided about its proposals? Your agreements, exempt words and letter groups are kept.`
  earlier_words_go             | `An earlier story’s choices about words that only one version has will be forgotten too.`
  erase                        | `Erase`
}

Say is translated

// Undo is forgotten at a reload, and the choices may be the work of several meetings.
action ask_to_start_over() {
  skip if running

  if await dialog.confirm(say(:erase_question), accept: say(:erase), is_destructive: true) {
    workspace.start_over()
  }
}

action ask_for_next_story() {
  skip if running

  if await dialog.confirm(next_story_question(), accept: say(:erase), is_destructive: true) {
    workspace.next_story()
  }
}

fn next_story_question() -> Text {
  if not workspace.has_one_text { return say(:erase_texts_question) }
  question = say(:erase_story_question)
  forgets_choices = workspace.chosen.for_next_story(workspace.groups) != workspace.chosen
  if forgets_choices { "{question} {say(:earlier_words_go)}" } else { question }
}

pub view TextsStep(on.sample) {
  <div class="stack step">
    <Welcome
      on.pick={
        workspace.set_texts(value)
        on.sample()
      }
    />
    <div class="columns">
      for side in Side.all { <StoryField side={side}/> }
    </div>
    <small class="muted">{say(:one_version)}</small>
    <GroupsField/>
    <div class="row">
      <button
        class="ghost"
        disabled={workspace.versions.is_empty()}
        on.click={ask_for_next_story()}
      >
        {say(:next_story)}
      </button>
      <button class="ghost" disabled={workspace.is_fresh} on.click={ask_to_start_over()}>
        {say(:start_over)}
      </button>
      if not workspace.is_unreadable { <small class="muted end">{say(:privacy)}</small> }
    </div>
  </div>
}

view Welcome(on.pick: Both<Text>) {
  live heart = align_letters(
    split_letters("sunqucha", workspace.groups),
    split_letters("sonqocha", workspace.groups),
  )

  <section class="welcome">
    <div class="stack">
      <h2>{say(:headline)}</h2>
      <p class="lead">{say(:pitch)}</p>
      // A sample is only offered while there's no story that it would replace.
      if workspace.texts.a.is_blank() and workspace.texts.b.is_blank() {
        <div class="row">
          {say(:try_sample)}
          <button on.click={on.pick(samples.fox_and_condor)}>{say(:vowels_sample)}</button>
          <button on.click={on.pick(samples.mouse_and_moon)}>{say(:spanish_sample)}</button>
        </div>
      }
    </div>
    <div class="emblem"><Tiles columns={@heart}/></div>
  </section>
}

view StoryField(side: Side) {
  var is_unreadable = false

  action open(files: List<File>) {
    restart if running

    text = await Files.read_text(files.first() else return)
    @is_unreadable = text is none
    if text is some(story) { workspace.set_text(side, story) }
  }

  <uploads.DropZone class="story side-{side.name}" on.files={open(value)}>
    <div class="row">
      <SideTag side={side}/>
      <label for="story-{side.name}">{version_name(side)}</label>
      <uploads.FileButton
        class="ghost small end"
        accept=".txt,text/plain"
        multiple={false}
        aria-label={say(:open_file_for(version_name(side)))}
        on.files={open(value)}
      >
        <Icon name={icons.file_text}/>{say(:open_file)}
      </uploads.FileButton>
    </div>
    <textarea
      id="story-{side.name}"
      lang="qu"
      spellcheck="false"
      placeholder={say(:paste_here)}
      value={workspace.texts.get(side)}
      on.focus={workspace.begin_typing()}
      on.input={
        @is_unreadable = false
        workspace.type_text(side, value)
      }
    ></textarea>
    if @is_unreadable {
      <p class="alert warning" role="alert">{say(:unreadable)}</p>
    }
  </uploads.DropZone>
}

view GroupsField() {
  var refused: Text? = none

  fn declare(entries: [Option]) {
    keys = Set.of(entries.map(entry => key_of(entry.value))).keys()
    @refused = keys.first_where(key => not is_group(key))
    workspace.set_groups(keys.filter(key => is_group(key)))
  }

  <div class="stack groups">
    <label for="groups">{say(:groups)}</label>
    <MultiSelect
      id="groups"
      spellcheck="false"
      allows_custom={true}
      options={[]}
      chosen={workspace.groups.map(group => Option { value: group, label: group })}
      on.change={declare(value)}
    />
    <small class="muted">{say(:groups_hint)}</small>
    if @refused is some(entry) {
      <p class="alert warning" role="alert">{say(:not_a_group(entry))}</p>
    }
  </div>
}
