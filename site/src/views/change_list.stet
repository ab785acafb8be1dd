// Every change to the starting version, with the choice that made it.
import fields
import messages
import extra/data_table { DataTable, column }
import ../rules/changes { Cause, list_changes, list_lone_changes }
import ../workspace
import ./wording { pattern_name, phrase_or_nothing }

table Say        | text: Literal? {
  heading        | `Every change, and the choice behind it`
  was            | `Was`
  now            | `Now`
  cause          | `Your choice`
  times          | `Times`
  word_choice    | `Word difference`
  exemption      | `Exempt word`
  whole_spelling | `One spelling throughout`
  proposal       | `Accepted proposal`
  own_spelling   | `Your own spelling`
  apostrophes    | `Apostrophes`
}

Say is translated

data Row { was: Text, now: Text, cause: Text, times: Int }
Row is fields.Fields

pub view ChangeList() {
  live changes = if workspace.has_one_text {
    list_lone_changes(workspace.lone_places, workspace.chosen, workspace.shape)
  } else {
    list_changes(workspace.found, workspace.chosen, workspace.shape)
  }

  live rows = @changes.map(change => Row {
    was: phrase_or_nothing(change.was),
    now: phrase_or_nothing(change.now),
    cause: change.causes.keys().map(cause => cause_name(cause)).join("; "),
    times: change.times,
  })

  live columns = [
    column("was", say(:was)),
    column("now", say(:now)),
    column("cause", say(:cause)),
    column("times", say(:times), numeric: true),
  ]
  live table = data_table.table(@rows, row => "{row.was}/{row.now}", @columns)

  if @rows.is_empty() { return }
  <div class="card stack screen-only">
    <h3>{say(:heading)}</h3>
    <DataTable table={@table} label={say(:heading)}/>
  </div>
}

fn cause_name(cause: Cause) -> Text {
  match cause {
    :word_choice => say(:word_choice)
    :exemption => say(:exemption)
    :whole_spelling => say(:whole_spelling)
    :pattern(forms) => pattern_name(forms)
    :proposal => say(:proposal)
    :own_spelling => say(:own_spelling)
    :apostrophes => say(:apostrophes)
  }
}
