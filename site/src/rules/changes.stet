// Lists every way in which the shared text's words differ from its starting version's.
import ./choices { Choices }
import ./comparison { Comparison, Passage }
import ./places { Place }
import ./proposals { Decisions }
import ./settling { settle_story }
import ./shapes { Shape }
import ./sides { Forms }
import ./sources { source_of }
import ./tokens { phrase_of }

pub type Cause =
  | word_choice
  | exemption
  | whole_spelling
  | pattern(Forms)
  | proposal
  | own_spelling
  | apostrophes

pub data Change { was: Text, now: Text, causes: Set<Cause> = Set(), times: Int = 0 }

pub fn list_changes(found: Comparison, choices: Choices, shape: Shape) -> List<Change> {
  var changes = Map<(Text, Text), Change>()
  for at, settled in settle_story(found, choices) {
    passage = found.passages[at]
    was = phrase_of(passage.tokens.get(choices.base))
    now = settled_phrase(settled, choices, shape)
    if was == now { continue }

    // One change may have different causes at different places.
    edit change = changes.get_or_insert((was, now), Change { was, now })
    change.times += 1
    spelled = settled_phrase(settled, choices, :as_pasted)
    if spelled != was {
      for cause in spelling_causes(passage, settled, choices) { change.causes.add(cause) }
    }

    if now != spelled { change.causes.add(:apostrophes) }
  }

  changes.values()
}

fn spelling_causes(passage: Passage, settled: [Place], choices: Choices) -> List<Cause> {
  var causes = List<Cause>()
  if source_of(passage, choices) != choices.base {
    causes.push(if passage.kind == :word_difference { :word_choice } else { :exemption })
  }

  for offer in settled.flat_map(it => it.applied.filter(offer => it.follows(offer))) {
    causes.push(:pattern(offer.ruling.forms))
  }

  if settled.any(it => it.unified is not none) { causes.push(:whole_spelling) }
  causes
}

// Lists the changes to a story that has one version.
pub fn list_lone_changes(
  places: [Place],
  choices: Choices,
  decisions: Decisions,
  shape: Shape,
) -> List<Change> {
  var changes = Map<(Text, Text), Change>()
  for place in places {
    (was, now) = (place.token.text, place.written(choices, shape))
    if was == now { continue }
    edit change = changes.get_or_insert((was, now), Change { was, now })
    change.times += 1
    if place.text != was {
      change.causes.add(if decisions[place.token.key].is_typed { :own_spelling } else { :proposal })
    }

    if now != place.text { change.causes.add(:apostrophes) }
  }

  changes.values()
}

pub fn settled_phrase(settled: [Place], choices: Choices, shape: Shape) -> Text {
  settled.filter(it => it.token.is_word).map(it => it.written(choices, shape)).join(" ")
}
