// What the teachers have decided. Nothing else can make the text differ from its starting version.
import json { Json }
import ./groups { split_letters }
import ./letters { key_of }
import ./pairs { has_extra_words }
import ./sides { Forms, Side }
import ./tokens { Token }

// Of two forms, the one that was chosen.
pub data Ruling { forms: Forms, side: Side }
pub Ruling is Json

pub fn Ruling.chosen(self) -> Str { @forms.get(@side) }

pub fn Ruling.replaced(self) -> Str { @forms.get(@side.other()) }

// Carries a pattern's ruling over to one letter of a word, where the pattern has no example.
pub data Extension { ruling: Ruling, word: Text, letter: Int }
pub Extension is Json

// Counts the same letter by other groups. Returns none if it has come to be inside one.
pub fn Extension.regrouped(self, was: [Text], now: [Text]) -> Extension? {
  start = try letter_starts(@word, was).get(@letter)
  Extension { ..self, letter: try letter_starts(@word, now).find(start) }
}

// Returns the byte at which each letter starts, and then the end of the word.
fn letter_starts(word: Str, groups: [Text]) -> List<Int> {
  letters = split_letters(word, groups)
  List.filled_by(letters.size + 1, at => letters[..at].sum(it => it.written.size))
}

// Gives every place of a word one whole spelling. `word` is a key that it was pasted with.
pub data WholeSpelling { word: Text, spelling: Text }
pub WholeSpelling is Json

// Says whether the two words of a difference are one word. It holds while `choice` stands.
pub data Answer {
  choice: Ruling,
  is_one_word: Bool,
  // The words that a pattern has been carried over to since, which is then the later press.
  extended_since: Set<Text> = Set(),
}

pub Answer is Json

pub data Choices {
  // The version that the text starts from, and takes its punctuation from.
  base: Side = :a,
  patterns: List<Ruling> = [],
  words: List<Ruling> = [],
  extensions: List<Extension> = [],
  spellings: List<WholeSpelling> = [],
  // These are in the order that they were given.
  answers: List<Answer> = [],
  // Each exempt word's key, with the word as it was entered.
  exempt: Map<Text, Text> = Map(),
}

pub Choices is Json

pub fn side_chosen(rulings: [Ruling], forms: Forms) -> Side? {
  claim (result is none) == every it in rulings { it.forms != forms }
  claim if result is some(side) { rulings.has(Ruling { forms, side }) }

  rulings.first_where(ruling => ruling.forms == forms)?.side
}

// With no side, the question is open again.
pub fn choose(edit rulings: List<Ruling>, forms: Forms, side: Side?) {
  claim every ruling: Ruling {
    rulings.has(ruling)
      == if ruling.forms == forms { side == ruling.side } else { (old rulings).has(ruling) }
  }

  rulings.retain(ruling => ruling.forms != forms)
  if side is some(chosen) { rulings.push(Ruling { forms, side: chosen }) }
}

// Any answer about the difference was for the earlier choice, and goes with it.
pub fn Choices.choose_word(edit self, forms: Forms, side: Side?) {
  choose(edit @words, forms, side)
  @answers.retain(it => it.choice.forms != forms)
}

// Whether a word belongs in a sentence says nothing about another story's.
pub fn Choices.for_next_story(take self, groups: [Text]) -> Choices {
  claim result == Choices { ..self, words: result.words }
  claim every it in result.words {
    @words.has(it) and not it.forms.a.is_empty() and not it.forms.b.is_empty()
  }

  known = @patterns.map(it => it.forms)
  Choices { ..self, words: @words.filter(it => not has_extra_words(it.forms, groups, known)) }
}

pub fn Choices.set_extended(edit self, extensions: [Extension], is_extended: Bool) {
  @extensions.retain(it => not extensions.has(it))
  if not is_extended { return }
  @extensions.extend(extensions)
  for edit answer in @answers {
    if not answer.is_one_word { continue }
    for it in extensions { answer.extended_since.add(it.word) }
  }
}

// What's saved for one press, or for all those that respelled one word.
pub type Press =
  | extensions(List<Extension>)
  | spellings(List<WholeSpelling>)
  | answer(choice: Ruling, is_one_word: Bool)

pub fn Choices.without(take self, press: Press) -> Choices {
  // That press is gone, and every other choice is as it was.
  claim result == Choices {
    ..self,
    extensions: result.extensions,
    spellings: result.spellings,
    answers: result.answers,
  }

  claim every it: Extension {
    result.extensions.has(it)
      == (@extensions.has(it) and not (press is :extensions(saved) and saved.has(it)))
  }

  claim every it: WholeSpelling {
    result.spellings.has(it)
      == (@spellings.has(it) and not (press is :spellings(saved) and saved.has(it)))
  }

  claim result.answers == @answers.filter(it => press != :answer(it.choice, it.is_one_word))

  match press {
    :extensions(saved) => Choices {
      ..self,
      extensions: @extensions.filter(it => not saved.has(it)),
    }
    :spellings(saved) => Choices { ..self, spellings: @spellings.filter(it => not saved.has(it)) }
    :answer(choice, is_one_word) => Choices {
      ..self,
      answers: @answers.filter(it => it.choice != choice or it.is_one_word != is_one_word),
    }
  }
}

// Quechua adds suffixes to names, so an entry that ends in a hyphen covers every word that begins
// with it. "Qosqo-" covers "Qosqo" and "Qosqopi". A last apostrophe doesn't count, since the group
// q' takes a closing quotation mark if the opening one isn't found. Nor does a footnote's number.
pub fn covers(entry: Str, key: Str) -> Bool {
  claim result == is_entry_for(entry, key)

  is_word_and_digits(entry, key)
    or (key.strip_prefix(entry) is some(rest) and is_word_and_digits("'", rest))
    or (entry.strip_suffix("'") is some(word) and is_word_and_digits(word, key))
    or (entry.strip_suffix("-") is some(stem) and key.starts_with(stem))
}

fn is_word_and_digits(word: [u8], key: [u8]) -> Bool {
  key.strip_prefix(word) is some(rest) and rest.all(byte => byte.is_digit())
}

spec fn is_entry_for(entry: [u8], key: [u8]) -> Bool {
  any end in 0..=key.size {
    word = key[..end]
    entry == word + "-"
      or ((entry == word or entry + "'" == word or entry == word + "'")
        and every byte in key[end..] { '0' <= byte <= '9' })
  }
}

pub fn Choices.is_exempt(self, token: Token) -> Bool {
  claim result == any entry, _ in @exempt { is_entry_for(entry, token.key) }
  claim if @exempt.has(token.key) { result }
  claim if @exempt.is_empty() { not result }

  @exempt.any((entry, _) => covers(entry, token.key))
}

pub fn Choices.add_exempt(edit self, word: Str) {
  claim every entry: Text {
    @exempt.has(entry) == (entry == key_of(word) or (old @exempt).has(entry))
  }

  @exempt[key_of(word)] = word
}

// Removes every entry that covers the word.
pub fn Choices.remove_exempt(edit self, word: Token) {
  claim every entry: Text {
    @exempt.has(entry) == ((old @exempt).has(entry) and not is_entry_for(entry, word.key))
  }

  @exempt.retain((entry, _) => not covers(entry, word.key))
}
