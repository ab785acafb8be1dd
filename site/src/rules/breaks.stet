// The last stage of the shared text, which keeps the starting version's line breaks where the other
// version's words are taken.
import ./choices { Choices, Ruling }
import ./comparison { Comparison }
import ./places { Place }
import ./sides { Side }
import ./sources { source_of }
import ./stages { AfterAnswers, SettledText }

// A token of the shared text, or of one version.
data Spot { passage: Int, index: Int }

pub fn keep_breaks(found: Comparison, choices: Choices, take before: AfterAnswers) -> SettledText {
  claim result.passages.size == before.passages.size
  claim every at, places in before.passages {
    result.passages[at].size == places.size and every index, place in places {
      result.passages[at][index] == place
        or (is_respaced(result.passages[at][index], place)
          and is_by_chosen_words(at, found, choices))
    }
  }

  breaks = breaks_to_keep(found, choices, before.passages)
  if breaks.is_empty() { return SettledText { passages: take before.passages } }
  passages = List.filled_by(before.passages.size, passage => {
    places = before.passages[passage]
    List.filled_by(places.size, index => {
      place = places[index]
      if breaks.get(Spot { passage, index }) is some(it) and not place.token.is_word {
        with_break(place, it)
      } else {
        place
      }
    })
  })

  SettledText { passages }
}

// Whether a gap between words has had its white space changed, and nothing else.
pub spec fn is_respaced(now: Place, was: Place) -> Bool {
  not was.token.is_word
    and now == Place { ..was, text: now.text }
    and now.text.bytes.filter(it => not it.is_space())
      == was.text.bytes.filter(it => not it.is_space())
}

// Whether the other version's words were chosen in this passage, or in the one before.
pub spec fn is_by_chosen_words(at: Int, found: Comparison, choices: Choices) -> Bool {
  any near in at - 1..=at {
    found.passages.get(near) is some(it)
      and choices.words.has(Ruling { forms: it.forms, side: choices.base.other() })
  }
}

fn breaks_to_keep(found: Comparison, choices: Choices, passages: [List<Place>]) -> Map<Spot, Text> {
  claim every spot, line_break in result {
    is_by_chosen_words(spot.passage, found, choices)
      and line_break.bytes.all(byte => byte.is_space())
  }

  var breaks = Map<Spot, Text>()
  for at, passage in found.passages {
    if passage.kind != :word_difference or source_of(passage, choices) == choices.base { continue }
    if passages[at].any(place => count_lines(place.text) > 0) { continue }
    line_break = longest_break(found, at, choices.base) else continue
    spot = spot_for_break(passages, at) else continue
    if count_lines(passages[spot.passage][spot.index].text) < count_lines(line_break) {
      breaks[spot] = line_break
    }
  }

  breaks
}

// Returns one version's break with most lines in a passage, with the white space that follows it.
fn longest_break(found: Comparison, passage: Int, side: Side) -> Text? {
  claim if result is some(it) { it.bytes.all(byte => byte.is_space()) }

  tokens = found.passages[passage].tokens.get(side)
  var longest = ""
  for index, token in tokens {
    if is_at_an_end(Spot { passage, index }, found.passages.size, tokens.size) { continue }
    rest = token.text[(token.text.bytes.find_where(it => it is '\r' | '\n') else continue)..]
    line_break = rest[..rest.size - rest.trim_start().size]
    if count_lines(line_break) > count_lines(longest) { longest = line_break }
  }

  if longest.is_empty() { none } else { longest }
}

// Returns the first end of a sentence in a passage's words, or else the gap that follows them.
fn spot_for_break(passages: [List<Place>], passage: Int) -> Spot? {
  claim if result is some(it) { passage <= it.passage <= passage + 1 }

  places = passages[passage]
  var spots = List.filled_by(places.size, index => Spot { passage, index })
  if places.last()?.token.is_word == true and passages.get(passage + 1)?.is_empty() == false {
    spots.push(Spot { passage: passage + 1, index: 0 })
  }

  gaps = spots.filter(
    it => not passages[it.passage][it.index].token.is_word
      and not is_at_an_end(it, passages.size, passages[it.passage].size)
  )
  gaps.first_where(it => ends_sentence(passages[it.passage][it.index].text)) else gaps.last()
}

// Words and gaps alternate, so any other gap has words on both sides.
fn is_at_an_end(spot: Spot, passages: Int, tokens: Int) -> Bool {
  (spot.passage == 0 and spot.index == 0)
    or (spot.passage == passages - 1 and spot.index == tokens - 1)
}

fn ends_sentence(gap: Str) -> Bool { gap.chars.any(char => char is '.' | '!' | '?' | '…') }

fn count_lines(gap: Str) -> Int {
  max(gap.bytes.count(it => it == '\n'), gap.bytes.count(it => it == '\r'))
}

// The break takes the place of the gap's first white space, or else goes at its end.
fn with_break(gap: Place, line_break: Str) -> Place {
  proved require not gap.token.is_word and line_break.bytes.all(byte => byte.is_space())
  claim is_respaced(result, gap)

  at = gap.text.bytes.find_where(byte => byte.is_space()) else gap.text.size
  rest = gap.text[at..].trim_start()
  spec end = gap.text.size - rest.size
  prove gap.text.bytes[at..end].filter(it => not it.is_space()).is_empty()
  prove line_break.bytes.filter(it => not it.is_space()).is_empty()
  Place { ..gap, text: gap.text[..at] + line_break + rest }
}
