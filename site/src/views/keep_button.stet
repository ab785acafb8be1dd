// Keeps a finished story's agreements, and asks first if that would overrule earlier ones.
import messages
import widgets/dialog
import widgets/toasts
import ../rules/keeping { Overruled, list_overruled }
import ../workspace
import ./wording { quoted, rule_name }

table Say                                | text: Literal? {
  keep                                   | `Keep this story’s agreements`
  waits                                  | `This is available once a story is in, and everything in it is decided.`
  kept                                   | `This story’s agreements are kept.`
  question                               | `Keeping this story would change these agreements`
  rule(was: Text, now: Text)             | `The rule {was}, would become {now}.`
  word(word: Text, was: Text, now: Text) | `The word {word} would be written {now}, and no longer {was}.`
  accept                                 | `Change them`
  decline                                | `Cancel`
}

Say is translated

pub view KeepButton() {
  var asked = List<Overruled>()

  // Another tab may have changed things since the question was asked, and then it's asked again.
  fn keep(confirmed: List<Overruled>) {
    @asked = []
    kept = workspace.agreements_if_kept() else return
    overruled = list_overruled(workspace.agreed, kept)
    if not overruled.is_empty() and overruled != confirmed {
      @asked = overruled
      return
    }

    workspace.set_agreements(kept)
    toasts.show(say(:kept))
  }

  <div class="row">
    <button class="primary" disabled={not workspace.is_decided} on.click={keep([])}>
      {say(:keep)}
    </button>
    if not workspace.is_decided { <small class="muted">{say(:waits)}</small> }
  </div>
  if not @asked.is_empty() {
    <dialog.AlertDialog aria-label={say(:question)} on.close={@asked = []}>
      <form on.submit={keep(copy @asked)}>
        <h3 style.margin="0">{say(:question)}</h3>
        <ul>
          for at, it in @asked key at { <li>{name_of(it)}</li> }
        </ul>
        <footer>
          <button type="button" on.click={@asked = []}>{say(:decline)}</button>
          <button class="primary">{say(:accept)}</button>
        </footer>
      </form>
    </dialog.AlertDialog>
  }
}

fn name_of(overruled: Overruled) -> Text {
  match overruled {
    :rule(was, now) => say(:rule(rule_name(was), rule_name(now)))
    :word(pasted, was, now) => say(:word(quoted(pasted), quoted(was), quoted(now)))
  }
}
