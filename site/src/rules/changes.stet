// Lists every way in which the shared text's words differ from its starting version's.
import ./choices { Choices }
import ./comparison { Comparison }
import ./proposals { Decisions }
import ./settling { Settled, settle_story, source_of }
import ./sides { Forms }
import ./tokens { phrase_of }

pub type Cause = word_choice | exemption | whole_spelling | pattern(Forms) | proposal | own_spelling

pub data Change { was: Text, now: Text, causes: Set<Cause> = Set(), times: Int = 0 }

pub fn list_changes(found: Comparison, choices: Choices) -> List<Change> {
  var changes = Map<(Text, Text), Change>()
  for at, settled in settle_story(found, choices) {
    passage = found.passages[at]
    (was, now) = (phrase_of(passage.tokens.get(choices.base)), settled_phrase(settled))
    if was == now { continue }

    // One change may have different causes at different places.
    edit change = changes.get_or_insert((was, now), Change { was, now })
    change.times += 1
    if source_of(passage, choices) != choices.base {
      change.causes.add(if passage.kind == :word_difference { :word_choice } else { :exemption })
    }

    for offer in settled.flat_map(it => it.applied.filter(offer => it.follows(offer))) {
      change.causes.add(:pattern(offer.ruling.forms))
    }

    if settled.any(it => it.unified is not none) { change.causes.add(:whole_spelling) }
  }

  changes.values()
}

// Does the same for a story that has one version.
pub fn list_lone_changes(places: [Settled], decisions: Decisions) -> List<Change> {
  var changes = Map<(Text, Text), Change>()
  for place in places {
    (was, now) = (place.token.text, place.text)
    if was == now { continue }
    edit change = changes.get_or_insert((was, now), Change { was, now })
    change.times += 1
    change.causes.add(if decisions[place.token.key].is_typed { :own_spelling } else { :proposal })
  }

  changes.values()
}

pub fn settled_phrase(settled: [Settled]) -> Text {
  settled.filter(it => it.token.is_word).map(it => it.text).join(" ")
}
