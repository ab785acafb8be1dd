// The step that has the finished text.
import messages
import ../rules/progress {
  is_all_decided, open_differences, open_lookalikes, open_patterns, open_spellings,
}
import ../rules/writing { joined_text, shared_text }
import ../workspace
import ./change_list { ChangeList }
import ./exporting { ExportButtons }
import ./loose_ends { LooseEnds }
import ./parts { Intro, version_name }
import ./press_list { LonePressList, PressList }
import ./proposal_list { ProposalList }
import ./reading { BasePicker, Reading }
import ./shape_picker { ShapePicker }
import ./split_words { Questions, SplitWords }

table Say                         | text: Literal? {
  heading                         | `One text for every reader`
  lead(version: Text)             | `Wherever you haven’t chosen, this is {version} as it was pasted.`
  lone_lead                       | `This story has one version. Wherever you haven’t chosen, it’s as it was pasted.`
  file_name                       | `shared-text.txt`
  open(patterns: Int, words: Int) | `Still open: {patterns, plural, one {# pattern} other {# patterns}} and {words, plural, one {# word difference} other {# word differences}}.`
  open_and_split(patterns: Int, words: Int, split: Int) | `Still open: {patterns, plural, one {# pattern} other {# patterns}}, {words, plural, one {# word difference} other {# word differences}} and the spelling of {split, plural, one {# word} other {# words}}.`
  all_decided                     | `Every pattern and every word difference has been decided.`
}

Say is translated

pub view SharedTextStep() {
  if workspace.has_one_text { <OneVersion/> } else { <TwoVersions/> }
}

view OneVersion() {
  <div class="stack">
    <div class="stack screen-only">
      <Intro heading={say(:heading)} lead={say(:lone_lead)}/>
      <ProposalList/>
      <div class="row">
        <ShapePicker/>
        <ExportButtons
          text={joined_text(workspace.lone_places, workspace.chosen, workspace.shape)}
          file_name={say(:file_name)}
        />
      </div>
    </div>
    <div class="card paper"><Reading/></div>
    <LonePressList/>
    <ChangeList/>
  </div>
}

view TwoVersions() {
  <div class="stack">
    <div class="stack screen-only">
      <Intro heading={say(:heading)} lead={say(:lead(version_name(workspace.chosen.base)))}/>
      <Progress/>
      <LooseEnds/>
      <div class="row" style.column-gap="1.5rem">
        <BasePicker/>
        <ShapePicker/>
        <ExportButtons
          text={shared_text(workspace.found, workspace.chosen, shape: workspace.shape)}
          file_name={say(:file_name)}
        />
      </div>
    </div>
    <div class="card paper"><Reading/></div>
    <PressList/>
    <ChangeList/>
  </div>
}

view Progress() {
  live patterns = open_patterns(workspace.found, workspace.chosen).size
  live words = open_differences(workspace.found, workspace.chosen).size
  live split = open_spellings(workspace.found, workspace.chosen)
  live pairs = open_lookalikes(workspace.found, workspace.chosen)
  live is_done = is_all_decided(workspace.found, workspace.chosen)

  <p class="status" class.success={@is_done} style.white-space="normal">
    if @is_done {
      {say(:all_decided)}
    } else if @split.is_empty() and @pairs.is_empty() {
      {say(:open(@patterns, @words))}
    } else {
      {say(:open_and_split(@patterns, @words, @split.size + @pairs.size))}
    }
  </p>
  <SplitWords words={@split}/>
  <Questions pairs={@pairs}/>
}
