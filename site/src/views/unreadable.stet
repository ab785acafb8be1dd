// Says that the saved work can't be read, for as long as it's being kept.
import messages
import widgets/dialog
import ../workspace

table Say      | text: Literal? {
  notice       | `The work saved in this browser can’t be read, and has been left untouched. You can use the page, but it isn’t saving: a reload or a change of language loses what you do.`
  start_afresh | `Start afresh`
  question     | `Replace the work that can’t be read with what’s on the page now?`
  accept       | `Replace it`
}

Say is translated

action ask_to_start_afresh() {
  skip if running

  if await dialog.confirm(say(:question), accept: say(:accept), is_destructive: true) {
    workspace.start_afresh()
  }
}

pub view UnreadableNotice() {
  if not workspace.is_unreadable { return }
  <div class="alert warning row screen-only unreadable" style.margin-bottom="1rem">
    <p role="alert" style.flex="1 1 20rem" style.margin="0">{say(:notice)}</p>
    <button on.click={ask_to_start_afresh()}>{say(:start_afresh)}</button>
  </div>
}
