// The shared text as it stands, with the words that have changed marked.
import messages
import ../rules/comparison { Passage }
import ../rules/settling { settle, source_of }
import ../rules/sides { Side }
import ../workspace
import ./parts { version_name }

table Say                           | text: Literal? {
  so_far                            | `The text so far`
  start_from                        | `Start from`
  start_from_version(version: Text) | `Start from {version}`
  was(word: Text)                   | `Was {word}`
}

Say is translated

pub view WithPreview(children: view()) {
  <div class="with-preview">
    children()
    <aside class="card stack" aria-label={say(:so_far)} tabindex="0">
      <div class="row"><h3>{say(:so_far)}</h3><div class="end"><BasePicker/></div></div>
      <Reading/>
    </aside>
  </div>
}

pub view BasePicker() {
  <div class="row">
    <small class="muted">{say(:start_from)}</small>
    <div class="segmented">
      for side in Side.all {
        <button
          aria-label={say(:start_from_version(version_name(side)))}
          aria-pressed={workspace.chosen.base == side}
          on.click={workspace.set_base(side)}
        >
          {side.letter}
        </button>
      }
    </div>
  </div>
}

pub view Reading() {
  <p class="reading" lang="qu">
    for at, passage in workspace.found.passages key at { <SettledPassage passage={passage}/> }
  </p>
}

// A changed word has the color of the version whose form it took.
view SettledPassage(passage: Passage) {
  live base = workspace.chosen.base
  live source = source_of(passage, workspace.chosen)

  for at, it in settle(passage, workspace.chosen, workspace.found.apostrophes.get(@base)) key at {
    if it.applied.first() is some(offer) {
      <mark class="side-{offer.ruling.side.name}" title={say(:was(it.token.text))}>{it.text}</mark>
    } else if @source != @base and it.token.is_word {
      <mark class="side-{@source.name}">{it.text}</mark>
    } else {
      {it.text}
    }
  }
}
