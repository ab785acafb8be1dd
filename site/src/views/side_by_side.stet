// The whole story, with each word of version A above the same word of version B.
import messages
import widgets/dialog
import ../rules/columns { differs }
import ../rules/comparison { Kind, Passage }
import ../rules/letters { written_text }
import ../rules/names { spellings_in }
import ../rules/sides { Both, Side }
import ../rules/tokens { phrase_of, text_of }
import ../workspace
import ./exempt_words { ExemptBoxes }
import ./parts { Intro, SideTag, Tiles }

table Say         | text: Literal? {
  heading         | `The two versions, letter by letter`
  lead            | `Version A is above, and version B is below. Press a word to look at it closely.`
  same            | `Written alike`
  spelling        | `Only the spelling differs`
  word_difference | `The words differ`
  close           | `Close`
  exempt          | `Keep exactly as written`
}

Say is translated

table label_of(kind: Kind) -> Say {
  :same            => :same
  :spelling        => :spelling
  :word_difference => :word_difference
}

data Run { text: Both<Text>, differs: Bool }

pub view SideBySideStep() {
  var opened: Passage? = none

  <div class="stack">
    <Intro heading={say(:heading)} lead={say(:lead)}/>
    <ul class="legend">
      for kind in Kind.all {
        <li class="kind-{kind.name}">
          <b>"{workspace.found.count(kind)}"</b>" {say(label_of(kind))}"
        </li>
      }
    </ul>
    <div class="card" lang="qu">
      for number, line in lines_of(workspace.found.passages) key number {
        <div class="line">
          <div class="margin">
            for side in Side.all { <SideTag side={side}/> }
          </div>
          <div class="words">
            for at, passage in line key at { <Word passage={passage} on.open={@opened = passage}/> }
          </div>
        </div>
      }
    </div>
    if @opened is some(passage) { <CloseUp passage={passage} on.close={@opened = none}/> }
  </div>
}

view Word(passage: Passage, on.open) {
  <button
    class="plain word kind-{passage.kind.name}"
    aria-label={name_of(passage)}
    on.click={on.open()}
  >
    for at, run in runs_of(passage) key at {
      <span class="run" class.differs={run.differs}>
        for side in Side.all { <span class="side-{side.name}">{run.text.get(side)}</span> }
      </span>
    }
  </button>
}

view CloseUp(passage: Passage, on.close) {
  <dialog.Dialog aria-label={name_of(passage)} on.close={on.close()}>
    <div class="stack">
      <hgroup><h2 lang="qu">{name_of(passage)}</h2><p>{say(label_of(passage.kind))}</p></hgroup>
      if not passage.columns.is_empty() {
        <div class="large"><Tiles columns={passage.columns}/></div>
      }
      <fieldset>
        <legend>{say(:exempt)}</legend><ExemptBoxes words={spellings_in(passage)}/>
      </fieldset>
      <div class="row">
        <button class="end" autofocus on.click={on.close()}>{say(:close)}</button>
      </div>
    </div>
  </dialog.Dialog>
}

fn name_of(passage: Passage) -> Text {
  words = words_of(passage)
  "{words.a} / {words.b}"
}

fn words_of(passage: Passage) -> Both<Text> {
  passage.tokens.map(tokens => if tokens.any(it => it.is_word) { phrase_of(tokens) } else { "—" })
}

// Letters that the versions share are drawn together, so that a word still reads as a word.
fn runs_of(passage: Passage) -> List<Run> {
  if passage.columns.is_empty() {
    return [Run { text: words_of(passage), differs: passage.kind != :same }]
  }

  var runs = List<Run>()
  for column in passage.columns {
    text = column.map(letters => written_text(letters))
    if differs(column) or runs.last()?.differs != false {
      runs.push(Run { text, differs: differs(column) })
    } else {
      for side in Side.all { runs[runs.size - 1].text.get(side).add(text.get(side)) }
    }
  }

  runs
}

// A new line starts wherever either version has one.
fn lines_of(passages: [Passage]) -> List<List<Passage>> {
  var lines: List<List<Passage>> = [[]]
  for passage in passages {
    if passage.has_words() { lines[lines.size - 1].push(passage) }
    if Side.all.any(side => text_of(passage.tokens.get(side)).has('\n')) { lines.push([]) }
  }

  lines.retain(line => not line.is_empty())
  lines
}
