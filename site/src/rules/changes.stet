// Lists every way in which the shared text's words differ from its starting version's.
import ./choices { Choices }
import ./comparison { Comparison, Passage }
import ./places { Place }
import ./settling { settle_story }
import ./shapes { Shape }
import ./sides { Forms }
import ./sources { source_of }
import ./tokens { phrase_of }

pub type Cause =
  | word_choice
  | exemption
  | whole_spelling
  | pattern(Forms)
  | proposal
  | own_spelling
  | apostrophes

pub data Change { was: Text, now: Text, causes: Set<Cause> = Set(), times: Int = 0 }

// Each change is under what it was and what it's now, in the order of the text.
type Changes = Map<(Text, Text), Change>

pub fn list_changes(found: Comparison, choices: Choices, shape: Shape) -> List<Change> {
  var changes = Changes()
  for at, places in settle_story(found, choices).passages {
    passage = found.passages[at]
    was = phrase_of(passage.tokens.get(choices.base))
    now = written_phrase(places, choices, shape)
    if was == now { continue }
    unshaped = written_phrase(places, choices, :as_pasted)
    count_change(edit changes, was, unshaped, now, passage_causes(passage, places, choices))
  }

  changes.values()
}

// Lists the changes to a story that has one version.
pub fn list_lone_changes(places: [Place], choices: Choices, shape: Shape) -> List<Change> {
  var changes = Changes()
  for place in places {
    (was, now) = (place.token.text, place.written(choices, shape))
    if was == now { continue }
    count_change(edit changes, was, place.text, now, press_causes(place))
  }

  changes.values()
}

// A change is a new spelling, which is `unshaped`, or a shape for its apostrophes, or both. It may
// have different causes at different places.
fn count_change(
  edit changes: Changes,
  was: Text,
  unshaped: Text,
  now: Text,
  spelling_causes: [Cause],
) {
  edit change = changes.get_or_insert((was, now), Change { was, now })
  change.times += 1
  if unshaped != was {
    for cause in spelling_causes { change.causes.add(cause) }
  }

  if now != unshaped { change.causes.add(:apostrophes) }
}

fn passage_causes(passage: Passage, places: [Place], choices: Choices) -> List<Cause> {
  var causes = List<Cause>()
  if source_of(passage, choices) != choices.base {
    causes.push(if passage.kind == :word_difference { :word_choice } else { :exemption })
  }

  for offer in places.flat_map(it => it.applied().filter(offer => it.follows(offer))) {
    causes.push(:pattern(offer.ruling.forms))
  }

  causes + places.flat_map(press_causes)
}

fn press_causes(place: Place) -> List<Cause> {
  match place.reason {
    :spelled(:whole_spelling | :answer, _) => [:whole_spelling]
    :spelled(:accepted_proposal, _) => [:proposal]
    :spelled(:own_spelling, _) => [:own_spelling]
    :unchanged | :patterns(_) => []
  }
}

// Returns just the words, as the finished text has them, with a space between each two.
pub fn written_phrase(places: [Place], choices: Choices, shape: Shape) -> Text {
  places.filter(it => it.token.is_word).map(it => it.written(choices, shape)).join(" ")
}
