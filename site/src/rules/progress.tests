import ./choices { Answer, WholeSpelling }
import ./comparison { compare }
import ./helpers {
  call_pairs_different, choosing, choosing_by_bits, compared, press_whole_spellings, take_offers,
}
import ./letters { is_capitalized, usual_groups }
import ./loose_ends { loose_ends }
import ./presses { presses_in_force }
import ./sides { Side }
import ./ticks { offer_at }
import ./writing { shared_text }

table Word | spellings: List<Text> {
  lake     | ["qucha", "qocha", "Ccocha", "QUCHA"]
  heart    | ["sunqu", "Sonqo", "sunqo", "soncco"]
  yellow   | ["q'illu", "q’ello", "Q'ellu", "Q’ILLO"]
  stone    | ["rumi", "romi", "Rume", "ROMI"]
  big      | ["hatun", "Atun", "Hatun", "aton"]
}

type Pick = Int where 0 <= it <= 3

// A word as each writer happened to spell it at one place, if they have it at all.
data Slip { word: Word, a: Pick?, b: Pick? }

// The opening gives the story its patterns, and "tanta" keeps the versions in step.
fn story_with(slips: [Slip]) -> Comparison {
  var texts = Both<Text> {
    a: "quri qusa qiwa qina qala qata hamuy hina.",
    b: "qori qosa qewa qena ccala ccata amuy ina.",
  }

  for slip in slips {
    texts.a.add(" {slip.a.map(pick => slip.word.spellings[pick]) else ""} tanta.")
    texts.b.add(" {slip.b.map(pick => slip.word.spellings[pick]) else ""} tanta.")
  }

  compare(texts, usual_groups)
}

// Compares every place with every other, straight from the definition.
fn has_two_spellings(found: Comparison, choices: Choices) -> Bool {
  paired = Set.of(found.passages.filter(it => it.kind == :spelling).map(it => it.forms))
  places = all_places(settle_story(found, choices).passages)
    .filter(it => it.token.is_word and not choices.is_exempt(it.token))
  places.any(one => places.any(other => {
    (a, b) = (one.token.key, other.token.key)
    (a == b or paired.has(Both { a, b })) and key_of(one.text) != key_of(other.text)
  }))
}

test "however the writers slip, a text that spells a word two ways isn't all decided" (
  slips: List<Slip>,
  base: Side,
  picks: (u32, u32),
  exempt: Word?,
) {
  found = story_with(slips)
  var choices = choosing_by_bits(found, picks.0, picks.1, base: base)
  if exempt is some(word) { choices.add_exempt(word.spellings[0]) }
  expect not (is_all_decided(found, choices) and has_two_spellings(found, choices))
}

test "however the writers slip, one press for each named word finishes the text" (
  slips: List<Slip>,
  base: Side,
  picks: (u32, u32),
  exempt: Word?,
  takes_offers: Bool,
) {
  found = story_with(slips)
  var choices = choosing_by_bits(found, picks.0, picks.1, base: base)
  if exempt is some(word) { choices.add_exempt(word.spellings[0]) }
  if takes_offers { take_offers(edit choices, found) }
  before = all_places(settle_story(found, choices).passages)
  named = open_spellings(found, choices)
  expect not loose_ends(found, choices).any(end => named.has(found.word_of(end.word)))

  press_whole_spellings(edit choices, found)
  call_pairs_different(edit choices, found)
  expect is_all_decided(found, choices) and not has_two_spellings(found, choices)
  expect not loose_ends(found, choices).any(end => named.has(found.word_of(end.word)))
  for at, place in all_places(settle_story(found, choices).passages) {
    if choices.is_exempt(place.token) or not named.has(found.word_of(place.token.key)) {
      expect place == before[at]
    } else {
      expect before.any(it => key_of(it.text) == key_of(place.text))
      expect is_capitalized(place.text) == is_capitalized(place.token.text)
    }
  }
}

// Reads the finished text afresh, as someone who's handed it would.
fn words_shown(found: Comparison, choices: Choices) -> List<Text> {
  tokens.split_tokens(shared_text(found, choices), usual_groups)
    .filter(it => it.is_word)
    .map(it => it.key)
}

test "however the writers slip, a finished text doesn't show both words of a small difference" (
  slips: List<Slip>,
  base: Side,
  picks: (u32, u32),
  takes_offers: Bool,
) {
  set_time_limit(120s)
  found = story_with(slips)
  var choices = choosing_by_bits(found, picks.0, picks.1, base: base)
  if takes_offers { take_offers(edit choices, found) }
  press_whole_spellings(edit choices, found)
  shown = words_shown(found, choices)
  for it in found.differences.filter(it => not found.passages[it.passages[0]].columns.is_empty()) {
    expect not (is_all_decided(found, choices) and shown.has(it.forms.a) and shown.has(it.forms.b))
  }
}

test "however the writers slip, a press gives a pair the spelling on its button, and no other word" (
  slips: List<Slip>,
  base: Side,
  picks: (u32, u32),
  exempt: Word?,
  presses: (u8, u8, u8),
) {
  set_time_limit(120s)
  found = story_with(slips)
  var choices = choosing_by_bits(found, picks.0, picks.1, base: base)
  if exempt is some(word) { choices.add_exempt(word.spellings[0]) }
  for pick in [presses.0, presses.1, presses.2] {
    pairs = open_lookalikes(found, choices)
    if pairs.is_empty() { return }
    pair = pairs[Int(pick) % pairs.size]
    before = all_places(settle_story(found, choices).passages)
    choices.answers.push(Answer { choice: pair.choice, is_one_word: true })
    expect not open_lookalikes(found, choices).any(it => it.choice == pair.choice)
    for at, place in all_places(settle_story(found, choices).passages) {
      is_of_pair = Side.all.any(side => {
        key = pair.choice.forms.get(side)
        found.word_of(place.token.key) == found.word_of(key) or key_of(before[at].text) == key
      })

      if choices.is_exempt(place.token) {
        expect place.text == place.token.text
      } else if is_of_pair or pair.words.has(found.word_of(place.token.key)) {
        expect key_of(place.text) == key_of(pair.spelling)
        expect is_capitalized(place.text) == is_capitalized(place.token.text)
      } else {
        expect place == before[at]
      }
    }
  }
}

// Returns the choices that each button or box on the page would leave, if it were pressed.
fn after_each_press(found: Comparison, choices: Choices) -> List<Choices> {
  var ticks = loose_ends(found, choices).map(it => it.extensions)
  for at, pattern in found.patterns {
    ticks += pattern.counterexamples
      .filter_map(it => offer_at(found, choices, it, choices.patterns[at]))
      .filter(((offer, saved)) => offer.needs_press() and not choices.extensions.has(saved[0]))
      .map(((_, saved)) => saved)
  }

  var all = ticks.map(saved => {
    var ticked = copy choices
    ticked.set_extended(saved, true)
    ticked
  })

  for word, it in open_spellings(found, choices) {
    pressed = WholeSpelling { word, spelling: it.preferred(choices, usual_groups) }
    all.push(Choices { ..choices, spellings: choices.spellings + [pressed] })
  }

  for it in open_lookalikes(found, choices) {
    for is_one_word in [true, false] {
      answer = Answer { choice: it.choice, is_one_word }
      all.push(Choices { ..choices, answers: choices.answers + [answer] })
    }
  }

  all
}

fn outcome(found: Comparison, choices: Choices) -> (Text, Bool) {
  (shared_text(found, choices), is_all_decided(found, choices))
}

test "whatever is pressed, each press that makes a difference is listed, until none is left" (
  slips: List<Slip>,
  base: Side,
  picks: (u32, u32),
  presses: [u8; 6],
) {
  set_time_limit(5m)
  found = story_with(slips)
  unpressed = choosing_by_bits(found, picks.0, picks.1, base: base)
  var choices = copy unpressed
  for pick in presses {
    next = after_each_press(found, choices)
    if not next.is_empty() { choices = next[next.size - 1 - Int(pick) % next.size] }
  }

  without_each = presses_in_force(found, choices).map(it => choices.without(it.press))
  now = outcome(found, choices)

  // A word's ticks count as one press.
  for it in choices.extensions {
    of_word = choices.extensions.filter(other => other.word == it.word)
    expect without_each.any(left => of_word.any(tick => not left.extensions.has(tick)))
      or outcome(found, choices.without(:extensions(of_word))) == now
  }

  for it in choices.spellings {
    expect without_each.any(left => not left.spellings.has(it))
      or outcome(found, choices.without(:spellings([it]))) == now
  }

  for it in choices.answers { expect without_each.any(left => not left.answers.has(it)) }
  while presses_in_force(found, choices).last() is some(it) {
    expect choices.without(it.press) != choices
    choices = choices.without(it.press)
  }

  expect outcome(found, choices) == outcome(found, unpressed)
}

test "a word in single quotes is the same word, though it ends in the q of q'" {
  found =
    compared("yuq suq mayu tuta runa atuq nin, ‘atuq’.", "yoq soq mayu tuta runa atoq nin, ‘atuq’.")
  expect not is_all_decided(found, choosing(found, patterns: :b, words: :a))
}
