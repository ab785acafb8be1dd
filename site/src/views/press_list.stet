// Every press that's in force, each with a button that takes it back.
import messages
import ../rules/presses { InForce, presses_in_force }
import ../workspace
import ./wording { quoted }

table Say                                    | text: Literal? {
  heading                                    | `Presses that you can take back`
  throughout(spelling: Text)                 | `{spelling} throughout`
  one_word(spelling: Text, a: Text, b: Text) | `{spelling} throughout, for {a} and {b}`
  different(a: Text, b: Text)                | `{a} and {b} are different words`
  take_back                                  | `Take back`
  take_back_press(press: Text)               | `Take back: {press}`
}

Say is translated

pub view PressList() {
  live presses = presses_in_force(workspace.found, workspace.chosen)

  if @presses.is_empty() { return }
  <div class="card stack screen-only presses" style.gap="0.6rem" tabindex="-1">
    <h3>{say(:heading)}</h3>
    <ul class="word-rows">
      for it in @presses {
        <li class="row">
          <span>{name_of(it)}</span>
          <button
            aria-label={say(:take_back_press(name_of(it)))}
            on.click={workspace.take_back(it.press)}
          >
            {say(:take_back)}
          </button>
        </li>
      }
    </ul>
  </div>
}

fn name_of(it: InForce) -> Text {
  match it.press {
    :extensions(_) => "{it.was} → {it.now}"
    :spellings(_) => say(:throughout(quoted(it.now)))
    :answer(choice, is_one_word) => {
      (a, b) = (quoted(choice.forms.a), quoted(choice.forms.b))
      say(if is_one_word { :one_word(quoted(it.now), a, b) } else { :different(a, b) })
    }
  }
}
