// The step that has this story's conventions and word choices, on a sheet to hand out.
import messages
import ../workspace
import ./exporting { ExportButtons }
import ./parts { Intro }
import ./sheet_sections { Entry, plain_text, sections_of }

table Say   | text: Literal? {
  heading   | `What you’ve agreed`
  lead      | `Hand this out with the story. Its examples come from your own text.`
  title     | `Our style sheet`
  file_name | `style-sheet.txt`
}

Say is translated

pub view StyleSheetStep() {
  live sections = sections_of(workspace.found, workspace.chosen, workspace.groups, workspace.shape)

  <div class="stack">
    <div class="row screen-only">
      <Intro heading={say(:heading)} lead={say(:lead)}/>
      <ExportButtons text={plain_text(say(:title), @sections)} file_name={say(:file_name)}/>
    </div>
    <article class="card paper">
      <h3>{say(:title)}</h3>
      for section in @sections {
        <h4>{section.heading}</h4>
        <ul>
          for at, entry in section.entries key at { <SheetEntry entry={entry}/> }
        </ul>
      }
    </article>
  </div>
}

view SheetEntry(entry: Entry) {
  if entry.details.is_empty() {
    <li>{entry.title}</li>
    return
  }

  <li class="convention">
    <strong>{entry.title}</strong>
    <dl>
      for detail in entry.details { <dt>{detail.label}</dt><dd>{detail.text}</dd> }
    </dl>
  </li>
}
