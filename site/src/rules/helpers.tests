// Builds the stories and the choices that the tests of the rules start from.
import ./choices { Answer, Choices, Ruling, WholeSpelling }
import ./comparison { Comparison, compare }
import ./letters { usual_groups }
import ./loose_ends { loose_ends }
import ./names { read_entries }
import ./progress { open_lookalikes, open_spellings }
import ./sides { Both, Forms, Side }

pub fn compared(a: Str, b: Str) -> Comparison { compare(Both { a, b }, usual_groups) }

pub fn ruling(a: Str, b: Str, side: Side) -> Ruling { Ruling { forms: Both { a, b }, side } }

// Returns choices that have just these exempt entries, as they'd be typed.
pub fn exempting(typed: Str) -> Choices {
  var choices = Choices {}
  for entry in read_entries(typed, usual_groups) { choices.add_exempt(entry) }
  choices
}

// Gives one side every pattern, or every word difference, or both.
pub fn choosing(
  found: Comparison,
  patterns: Side? = none,
  words: Side? = none,
  base: Side = :a,
) -> Choices {
  choosing_each(found, (_, _) => patterns, (_, _) => words, base: base)
}

// Decides every pattern by one bit of `patterns`, and every word difference by one of `words`.
pub fn choosing_by_bits(found: Comparison, patterns: u32, words: u32, base: Side = :a) -> Choices {
  choosing_each(found, (at, _) => picked(patterns, at), (at, _) => picked(words, at), base: base)
}

fn picked(bits: u32, at: Int) -> Side { Side.all[(Int(bits) >> (at % 32)) & 1] }

// Asks for a side for each pattern and each word difference, by its number and its forms.
pub fn choosing_each(
  found: Comparison,
  for_pattern: fn(Int, Forms) -> Side?,
  for_word: fn(Int, Forms) -> Side?,
  base: Side = :a,
) -> Choices {
  var choices = Choices { base }
  for at, it in found.patterns {
    choices.patterns.push(Ruling { forms: it.forms, side: for_pattern(at, it.forms) else continue })
  }

  for at, it in found.differences {
    choices.words.push(Ruling { forms: it.forms, side: for_word(at, it.forms) else continue })
  }

  choices
}

// Presses "Respell them all".
pub fn take_offers(edit choices: Choices, found: Comparison) {
  choices.extensions = loose_ends(found, choices).flat_map(it => it.extensions)
}

// Presses "Use … throughout" for each word that's named as spelled in more than one way.
pub fn press_whole_spellings(edit choices: Choices, found: Comparison) {
  choices.spellings = open_spellings(found, choices)
    .map((word, it) => WholeSpelling { word, spelling: it.preferred(choices, found.groups) })
}

// Presses "They are different words" for each pair that's asked about.
pub fn call_pairs_different(edit choices: Choices, found: Comparison) {
  choices.answers =
    open_lookalikes(found, choices).map(it => Answer { choice: it.choice, is_one_word: false })
}
