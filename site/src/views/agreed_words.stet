// The agreed words, and the dialog that adds or edits one.
import fields
import icons { Icon }
import messages
import extra/data_table { DataTable, actions_column, column }
import widgets/dialog
import ../rules/tokens { read_word }
import ../workspace
import ./parts { EditOrRemove, FormEnd, SpellingField }
import ./wording { quoted, word_name }

table Say              | text: Literal? {
  heading              | `Words`
  lead                 | `A word outranks every rule. If its two spellings are the same, it stays as it is.`
  no_words             | `There are no words yet.`
  add_word             | `Add a word`
  edit_word            | `Edit the word`
  pasted               | `Pasted spelling`
  ours                 | `Our spelling`
  actions              | `Edit or remove`
  needs_words          | `Each spelling has to be one word.`
  has_word(word: Text) | `{word} is in the list already, and you can edit it there.`
}

Say is translated

data Row { pasted: Text, ours: Text }
Row is fields.Fields

pub view AgreedWords() {
  var is_open = false
  var edited: Row? = none
  live rows = workspace.agreed.words.map((pasted, ours) => Row { pasted, ours })
  live columns = [
    column("pasted", say(:pasted)),
    column("ours", say(:ours)),
    actions_column(say(:actions), width: 200),
  ]
  live table = data_table.table(@rows, row => row.pasted, @columns, default_sort: "pasted")

  fn open(row: Row?) {
    @edited = row
    @is_open = true
  }

  <div class="card stack agreed-words" style.gap="0.6rem" tabindex="-1">
    <div class="row">
      <h3 style.margin="0">{say(:heading)}</h3>
      <button class="end" on.click={open(none)}><Icon name={icons.plus}/>{say(:add_word)}</button>
    </div>
    <p class="muted">
      {say(if @rows.is_empty() { :no_words } else { :lead })}
    </p>
    if not @rows.is_empty() {
      <DataTable table={@table} label={say(:heading)}>
        view cell(row, field) {
          if field == "actions" {
            <EditOrRemove
              name={word_name(row.pasted, row.ours)}
              on.change={open(row)}
              on.remove={workspace.remove_word(row.pasted)}
            />
          } else {
            <span lang="qu">{@table.cell_text(row, field)}</span>
          }
        }
      </DataTable>
    }
  </div>
  if @is_open {
    <WordDialog edited={@edited} on.close={@is_open = false}/>
  }
}

view WordDialog(edited: Row?, on.close) {
  var pasted: Text = edited?.pasted else ""
  var ours: Text = edited?.ours else ""
  var refusal: Text? = none
  live title = say(if edited is none { :add_word } else { :edit_word })

  fn save() {
    (some(word), some(spelling)) = (
      read_word(@pasted, workspace.groups),
      read_word(@ours, workspace.groups),
    ) else {
      @refusal = say(:needs_words)
      return
    }

    if workspace.agreed.words.has(word) and edited?.pasted != word {
      @refusal = say(:has_word(quoted(word)))
      return
    }

    workspace.put_word(word, spelling, edited?.pasted)
    on.close()
  }

  <dialog.Dialog aria-label={@title} on.close={on.close()}>
    <form on.submit={save()}>
      <h3 style.margin="0">{@title}</h3>
      <label>{say(:pasted)}<SpellingField text={edit @pasted}/></label>
      <label>{say(:ours)}<SpellingField text={edit @ours}/></label>
      <small class="muted">{say(:lead)}</small>
      <FormEnd refusal={@refusal} on.cancel={on.close()}/>
    </form>
  </dialog.Dialog>
}
