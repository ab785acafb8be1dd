// Small pieces that several steps draw.
import icons { Icon }
import messages
import ../rules/columns { Column, differs }
import ../rules/letters { written_text }
import ../rules/sides { Both, Side }
import ../rules/sites { Site }

const first_few = 6

table Say                  | text: Literal? {
  version(letter: Text)    | `Version {letter}`
  edit_it                  | `Edit`
  edit_named(name: Text)   | `Edit: {name}`
  remove                   | `Remove`
  remove_named(name: Text) | `Remove: {name}`
  save                     | `Save`
  cancel                   | `Cancel`
  show_all(count: Int)     | `Show all {count}`
  show_fewer               | `Show fewer`
}

Say is translated

pub fn version_name(side: Side) -> Text { say(:version(side.letter)) }

pub view Intro(heading: Str, lead: Str) {
  <hgroup><h2>{heading}</h2><p class="lead">{lead}</p></hgroup>
}

pub view SideTag(side: Side) {
  <span class="side-tag side-{side.name}" aria-hidden="true">{side.letter}</span>
}

// A browser would underline one spelling in red, and a phone would change it.
pub view SpellingField(edit text: Text, ...input) {
  <input
    lang="qu"
    spellcheck="false"
    autocapitalize="none"
    autocomplete="off"
    autocorrect="off"
    value={edit @text}
    ...
  />
}

// A long list shows only its first few items, until its `ShowAll` is pressed.
pub fn shown_of<T>(items: [T], shows_all: Bool) -> [T] {
  if shows_all { items } else { items[..min(items.size, first_few)] }
}

pub view ShowAll(count: Int, edit shows_all: Bool) {
  if count <= first_few { return }
  <button class="link small" aria-expanded={@shows_all} on.click={@shows_all = not @shows_all}>
    {say(if @shows_all { :show_fewer } else { :show_all(count) })}
  </button>
}

pub view EditOrRemove(name: Str, on.change, on.remove) {
  <div class="row" style.gap="0.25rem">
    <button class="ghost" aria-label={say(:edit_named(name))} on.click={on.change()}>
      {say(:edit_it)}
    </button>
    <button class="ghost" aria-label={say(:remove_named(name))} on.click={on.remove()}>
      {say(:remove)}
    </button>
  </div>
}

// Ends a form in a dialog, with the reason why it wasn't saved, if there's one.
pub view FormEnd(refusal: Text?, on.cancel) {
  if refusal is some(reason) { <p class="alert warning" role="alert">{reason}</p> }
  <footer>
    <button type="button" on.click={on.cancel()}>{say(:cancel)}</button>
    <button class="primary">{say(:save)}</button>
  </footer>
}

// Offers each version's form, with equal weight. Pressing the chosen one again takes the choice
// back.
pub view Chooser(label: Str, forms: Both<Text>, chosen: Side?, on.choose: Side?) {
  <div class="chooser" role="group" aria-label={label}>
    for side in Side.all {
      <button
        class="side-{side.name}"
        aria-label="{version_name(side)}: {forms.get(side)}"
        aria-pressed={chosen == side}
        on.click={on.choose(if chosen == side { none } else { side })}
      >
        <SideTag side={side}/>
        <span lang="qu">{forms.get(side)}</span>
        <span class="tick"><Icon name={icons.check}/></span>
      </button>
    }
  </div>
}

// Draws a word with version A above version B, and each letter in a tile of its own. With a
// `focus`, only that site is marked.
pub view Tiles(columns: List<Column>, focus: Site? = none) {
  live spellings = Side.all.map(side => written_text(columns.flat_map(column => column.get(side))))

  <span class="tiles" lang="qu" role="img" aria-label={@spellings.join(" / ")}>
    for at, column in columns key at {
      is_focus = focus is some(site) and site.from <= at < site.to
      <span
        class="tile"
        class.differs={differs(column) and (focus is none or is_focus)}
        class.focus={is_focus}
      >
        for side in Side.all {
          letters = column.get(side)
          <span class="side-{side.name}">
            if letters.is_empty() { "·" } else { {written_text(letters)} }
          </span>
        }
      </span>
    }
  </span>
}
