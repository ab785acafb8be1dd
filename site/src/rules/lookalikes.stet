// Two words that differ in letters that no pattern explains may be one word, as "qullqi" and
// "qolqe" are, or two, as "kata" and "qata" are. If the text has both, the teachers are asked.
import ./choices { Answer, Choices, Ruling, side_chosen }
import ./comparison { Comparison, Passage }
import ./letters { key_of }
import ./places { Place }
import ./sides { Forms }
import ./sources { has_exempt, source_of }
import ./split_words {
  SplitWord, are_spellings_of, has_split_word, patterns_by_word, spellings_by_word,
}
import ./stages { SettledText, all_places }

// The two words of a settled difference, which the text has both of and spells differently.
pub data Lookalikes {
  key choice: Ruling,
  // How the text spells the chosen word at that difference.
  spelling: Text,
  // The keys that `Comparison.word_of` gives for their places.
  words: List<Text>,
  // Their spellings and their patterns, taken together.
  together: SplitWord,
}

// Each word's spellings by their keys, as `spellings_by_word` gives them.
pub type Spellings = Map<Text, Map<Text, Text>>

// Returns those that the teachers haven't called different words.
pub fn lookalikes(found: Comparison, choices: Choices, settled: SettledText) -> List<Lookalikes> {
  spec places = all_places(settled.passages)
  claim has_split_word(places, found, choices)
    or result.is_empty() == not has_open_pair(places, found, choices)

  spellings = spellings_by_word(found, choices, all_places(settled.passages))
  patterns = patterns_by_word(found, choices, settled.passages)
  prove every forms: Forms {
    has_split_word(places, found, choices)
      or are_spelled_apart(forms, found, spellings) == has_both_words(forms, places, found, choices)
  } by {
    if not has_split_word(places, found, choices) {
      words_stand_for_places(forms, spellings, places, found, choices)
    }
  }

  found.differences.filter_map(difference => {
    at = difference.passages[0]
    choice = try choice_at(found.passages[at], choices)
    if choices.answers.any(it => it.choice == choice and not it.is_one_word) { return none }
    if not are_spelled_apart(choice.forms, found, spellings) { return none }
    words = words_of(choice.forms, found, spellings)
    together = taken_together(words, patterns)
    some(Lookalikes {
      choice,
      spelling: settled.passages[at][0].text,
      words: words.keys(),
      together,
    })
  })
}

// Whether the text has both words of a settled difference, which haven't been called different.
pub spec fn has_open_pair(places: [Place], found: Comparison, choices: Choices) -> Bool {
  any difference in found.differences {
    choice_at(found.passages[difference.passages[0]], choices) is some(choice)
      and has_both_words(choice.forms, places, found, choices)
      and every it in choices.answers { it.choice != choice or it.is_one_word }
  }
}

// Whether the text has both of these words, and spells them differently.
pub spec fn has_both_words(
  forms: Forms,
  places: [Place],
  found: Comparison,
  choices: Choices,
) -> Bool {
  opaque

  any one in places {
    any other in places {
      has_word(one, forms.a, found, choices)
        and has_word(other, forms.b, found, choices)
        and key_of(one.text) != key_of(other.text)
    }
  }
}

// Whether the place was pasted as that word, or has come to be spelled like it.
spec fn has_word(place: Place, key: Text, found: Comparison, choices: Choices) -> Bool {
  place.token.is_word
    and not choices.is_exempt(place.token)
    and (found.word_of(place.token.key) == found.word_of(key) or key_of(place.text) == key)
}

// If other pairings have made the two one word, it's left to `split_words`.
fn are_spelled_apart(forms: Forms, found: Comparison, spellings: Spellings) -> Bool {
  pasted = forms.map(key => found.word_of(key))
  spellings.any((one, ways) => {
    (one == pasted.a or ways.has(forms.a)) and spellings.any((other, other_ways) => {
      (other == pasted.b or other_ways.has(forms.b))
        and one != other
        and ways.any((way, _) => other_ways.any((other_way, _) => way != other_way))
    })
  })
}

// Where each word has one spelling, comparing the words is as good as comparing their places.
proof fn words_stand_for_places(
  forms: Forms,
  spellings: Spellings,
  places: [Place],
  found: Comparison,
  choices: Choices,
) {
  require are_spellings_of(spellings, places, found, choices)
  require not has_split_word(places, found, choices)
  claim if are_spelled_apart(forms, found, spellings) {
    has_both_words(forms, places, found, choices)
  }

  claim if has_both_words(forms, places, found, choices) {
    are_spelled_apart(forms, found, spellings)
  }

  prove every _, ways in spellings {
    every one, _ in ways {
      every other, _ in ways { one == other }
    }
  }
}

fn taken_together(words: Spellings, patterns: Map<Text, Set<Forms>>) -> SplitWord {
  var together = SplitWord { spellings: Map(), patterns: Set() }
  for word, ways in words {
    for key, written in ways { _ = together.spellings.get_or_insert(key, written) }
    for forms in patterns.get(word) else Set() { together.patterns.add(forms) }
  }

  together
}

// Returns the first passage of the answer's difference, if this story has it and its choice stands.
pub fn standing_at(answer: Answer, found: Comparison, choices: Choices) -> Int? {
  claim if result is some(at) {
    found.passages.get(at) is some(passage)
      and passage.forms == answer.choice.forms
      and passage.columns.size > 0
      and source_of(passage, choices) == answer.choice.side
      and ((any it in choices.words { it.forms == passage.forms })
        or has_exempt(passage, choices.base, choices))
  }

  at = (try found.differences.first_where(it => it.forms == answer.choice.forms)).passages[0]
  if choice_at(found.passages[at], choices) == answer.choice { at } else { none }
}

// Returns the word that a choice or an exemption has settled on, unless it's different wording.
fn choice_at(passage: Passage, choices: Choices) -> Ruling? {
  is_settled = side_chosen(choices.words, passage.forms) is not none
    or has_exempt(passage, choices.base, choices)
  if passage.columns.is_empty() or not is_settled { return none }
  Ruling { forms: passage.forms, side: source_of(passage, choices) }
}

// Returns the two words that were pasted with these keys, and any that has come to be spelled like
// one of them.
pub fn words_of(forms: Forms, found: Comparison, spellings: Spellings) -> Spellings {
  claim every word, _ in result {
    spellings.get(word) is some(ways)
      and (word == found.word_of(forms.a)
        or word == found.word_of(forms.b)
        or ways.has(forms.a)
        or ways.has(forms.b))
  }

  pasted = forms.map(key => found.word_of(key))
  spellings.filter((word, ways) => {
    word == pasted.a or word == pasted.b or ways.has(forms.a) or ways.has(forms.b)
  })
}
