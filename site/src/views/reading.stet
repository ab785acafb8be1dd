// The shared text as it stands, with the words that have changed marked.
import messages
import ../rules/places { Place }
import ../rules/settling { settle_story }
import ../rules/sides { Side }
import ../rules/sources { source_of }
import ../workspace
import ./parts { version_name }

table Say                           | text: Literal? {
  so_far                            | `The text so far`
  start_from                        | `Start from`
  start_from_version(version: Text) | `Start from {version}`
  was(word: Text)                   | `Was {word}`
}

Say is translated

pub view WithPreview(children: view()) {
  <div class="with-preview">
    children()
    <aside class="card stack" aria-label={say(:so_far)} tabindex="0">
      <div class="row"><h3>{say(:so_far)}</h3><div class="end"><BasePicker/></div></div>
      <Reading/>
    </aside>
  </div>
}

pub view BasePicker() {
  if workspace.has_one_text { return }
  <div class="row">
    <small class="muted">{say(:start_from)}</small>
    <div class="segmented">
      for side in Side.all {
        <button
          aria-label={say(:start_from_version(version_name(side)))}
          aria-pressed={workspace.chosen.base == side}
          on.click={workspace.set_base(side)}
        >
          {side.letter}
        </button>
      }
    </div>
  </div>
}

pub view Reading() {
  if workspace.has_one_text {
    <p class="reading" lang="qu">
      <MarkedPlaces places={workspace.lone_places} source={workspace.chosen.base}/>
    </p>
    return
  }

  <p class="reading" lang="qu">
    for at, places in settle_story(workspace.found, workspace.chosen).passages key at {
      <MarkedPlaces
        places={places}
        source={source_of(workspace.found.passages[at], workspace.chosen)}
      />
    }
  </p>
}

// A changed word has the color of the version whose form it took. A spelling that's given outright
// may mix the versions' forms, and an apostrophe's shape is neither's, so those have their own.
view MarkedPlaces(places: List<Place>, source: Side) {
  for at, it in places key at {
    text = it.written(workspace.chosen, workspace.shape)
    if it.reason is :patterns([offer, ..]) {
      <mark class="side-{offer.ruling.side.name}" title={say(:was(it.token.text))}>{text}</mark>
    } else if it.reason is :spelled(_, _) {
      <mark class="unified" title={say(:was(it.token.text))}>{text}</mark>
    } else if source != workspace.chosen.base and it.token.is_word {
      <mark class="side-{source.name}">{text}</mark>
    } else if text != it.text {
      <mark class="unified" title={say(:was(it.token.text))}>{text}</mark>
    } else {
      {text}
    }
  }
}
