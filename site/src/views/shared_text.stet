// The step that has the finished text.
import messages
import ../rules/settling { shared_text }
import ../workspace
import ./exporting { ExportButtons }
import ./parts { Intro, version_name }
import ./reading { BasePicker, Reading }

table Say             | text: Literal? {
  heading             | `One text for every reader`
  lead(version: Text) | `Wherever you haven’t chosen, and in all of its punctuation, this is {version} as it was pasted.`
  file_name           | `shared-text.txt`
}

Say is translated

pub view SharedTextStep() {
  <div class="stack">
    <div class="stack screen-only">
      <Intro heading={say(:heading)} lead={say(:lead(version_name(workspace.chosen.base)))}/>
      <div class="row">
        <BasePicker/>
        <ExportButtons
          text={shared_text(workspace.found, workspace.chosen)}
          file_name={say(:file_name)}
        />
      </div>
    </div>
    <div class="card paper"><Reading/></div>
  </div>
}
