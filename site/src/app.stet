import icons { Icon }
import messages
import ./views/texts { TextsStep }
import ./workspace

table Say | text: Literal? {
  title   | `Two Spellings, One Reader`
  undo    | `Undo`
  redo    | `Redo`
}

Say is translated

view Page() {
  <div class="page">
    <header>
      <h1><img src="/icon.svg" alt="" width="32" height="32"/>{say(:title)}</h1>
      <div class="row tools">
        <button class="ghost" disabled={not workspace.can_undo} on.click={workspace.undo_step()}>
          <Icon name={icons.undo_2}/>{say(:undo)}
        </button>
        <button class="ghost" disabled={not workspace.can_redo} on.click={workspace.redo_step()}>
          <Icon name={icons.redo_2}/>{say(:redo)}
        </button>
      </div>
    </header>
    <main><TextsStep/></main>
  </div>
}
