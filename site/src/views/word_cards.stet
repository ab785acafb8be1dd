// The step where the differences that no pattern accounts for are talked over, one by one.
import messages
import ../rules/choices { side_chosen }
import ../rules/comparison { Passage, WordDifference }
import ../rules/sides { Side }
import ../rules/sources { has_exempt }
import ../rules/tokens { text_of }
import ../workspace
import ./parts { Chooser, Intro, ShowAll, SideTag, shown_of, version_name }
import ./wording { words_or_nothing }

// Words and gaps alternate, so this is about three words.
const passages_of_context = 6

table Say                | text: Literal? {
  heading                | `Talk over the words that really differ`
  lead                   | `No pattern accounts for these. The word that you choose still follows the patterns that it’s an example of.`
  no_differences         | `There are no word differences. The two versions have the same words.`
  one_off                | `Letters that no pattern explains`
  only_in(version: Text) | `Only in {version}`
  other_words            | `Different wording`
  times(count: Int)      | `{count, plural, one {once} other {# times}}`
  held(version: Text)    | `This stays as in {version}, which has an exempt word here.`
}

Say is translated

pub view WordsStep() {
  <div class="stack">
    <Intro heading={say(:heading)} lead={say(:lead)}/>
    if workspace.found.differences.is_empty() { <p class="empty">{say(:no_differences)}</p> }
    for difference in workspace.found.differences { <WordCard difference={difference}/> }
  </div>
}

view WordCard(difference: WordDifference) {
  var shows_all = false
  live places = difference.passages
  live passage = workspace.found.passages[@places[0]]
  live words = @passage.tokens.map(tokens => words_or_nothing(tokens))
  live base = workspace.chosen.base

  <article class="card stack difference">
    <div class="row">
      <h3>{say(title_of(@passage))}</h3>
      if @places.size > 1 { <span class="badge">{say(:times(@places.size))}</span> }
      <ShowAll count={@places.size} shows_all={edit @shows_all}/>
    </div>
    for at in shown_of(@places, @shows_all) {
      <div>
        for side in Side.all { <InContext at={at} side={side}/> }
      </div>
    }
    if has_exempt(@passage, @base, workspace.chosen) {
      <p class="alert">{say(:held(version_name(@base)))}</p>
    } else {
      <Chooser
        label="{@words.a} / {@words.b}"
        forms={@words}
        chosen={side_chosen(workspace.chosen.words, difference.forms)}
        on.choose={workspace.choose_word(difference.forms, value)}
      />
    }
  </article>
}

view InContext(at: Int, side: Side) {
  <p class="context side-{side.name}">
    <SideTag side={side}/>
    <span lang="qu">
      {excerpt(at - passages_of_context, at, side)}
      <mark>{excerpt(at, at + 1, side)}</mark>
      {excerpt(at + 1, at + 1 + passages_of_context, side)}
    </span>
  </p>
}

fn excerpt(from: Int, to: Int, side: Side) -> Text {
  passages = workspace.found.passages
  passages[max(from, 0)..min(to, passages.size)].map(it => text_of(it.tokens.get(side))).join("")
}

fn title_of(passage: Passage) -> Say {
  if Side.all.first_where(side => passage.forms.get(side).is_empty()) is some(lacking) {
    return :only_in(version_name(lacking.other()))
  }

  if passage.columns.is_empty() { :other_words } else { :one_off }
}
