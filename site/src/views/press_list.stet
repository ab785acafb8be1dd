// Every press that's in force, each with a button that takes it back.
import messages
import ../rules/presses { InForce, presses_in_force }
import ../rules/proposals { pressed_places }
import ../workspace
import ./wording { quoted, word_name }

table Say                                    | text: Literal? {
  heading                                    | `Presses that you can take back`
  throughout(spelling: Text)                 | `{spelling} throughout`
  one_word(spelling: Text, a: Text, b: Text) | `{spelling} throughout, for {a} and {b}`
  different(a: Text, b: Text)                | `{a} and {b} are different words`
  take_back                                  | `Take back`
  take_back_press(press: Text)               | `Take back: {press}`
}

Say is translated

pub view PressList() {
  live presses = presses_in_force(workspace.found, workspace.chosen)

  if @presses.is_empty() { return }
  <PressCard>
    for it in @presses {
      <PressRow name={name_of(it)} on.take_back={workspace.take_back(it.press)}/>
    }
  </PressCard>
}

// The same, for a story that has one version.
pub view LonePressList() {
  live places = pressed_places(workspace.lone_places, workspace.chosen, workspace.decisions)

  if @places.is_empty() { return }
  <PressCard>
    for it in @places key it.token.key {
      (was, now) = (it.token.text, it.written(workspace.chosen, workspace.shape))
      <PressRow
        name={if was == it.text { word_name(now, now) } else { "{was} → {now}" }}
        on.take_back={workspace.take_back_decision(it.token.key)}
      />
    }
  </PressCard>
}

view PressCard(children: view()) {
  <div class="card stack screen-only presses" style.gap="0.6rem" tabindex="-1">
    <h3>{say(:heading)}</h3>
    <ul class="word-rows">children()</ul>
  </div>
}

view PressRow(name: Str, on.take_back) {
  <li class="row">
    <span>{name}</span>
    <button aria-label={say(:take_back_press(name))} on.click={on.take_back()}>
      {say(:take_back)}
    </button>
  </li>
}

fn name_of(it: InForce) -> Text {
  now = workspace.shape.write(it.now)
  match it.press {
    :extensions(_) => "{it.was} → {now}"
    :spellings(_) => say(:throughout(quoted(now)))
    :answer(choice, is_one_word) => {
      (a, b) = (quoted(choice.forms.a), quoted(choice.forms.b))
      say(if is_one_word { :one_word(quoted(now), a, b) } else { :different(a, b) })
    }
  }
}
