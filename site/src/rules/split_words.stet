// Finds the words that the shared text spells in more than one way, and picks one for each.
import ./choices { Choices, Ruling, side_chosen }
import ./columns { forms_of }
import ./comparison { Comparison }
import ./groups { split_letters }
import ./letters { key_of }
import ./pattern_alignment { align_by_patterns }
import ./places { Place }
import ./sides { Forms, either_way }
import ./sources { source_of }
import ./stages { all_places }

pub data SplitWord {
  // Each spelling's key, with the way that it's first written, in the order of the text.
  spellings: Map<Text, Text>,
  // The patterns that the versions differ by in this word, or that have been carried over to it.
  patterns: Set<Forms>,
}

// Returns each such word under its `Comparison.word_of`. Exempt places are left out. The
// `passages` may be from any stage: the first for the whole spellings that are in force, and the
// last for what's still open.
pub fn split_words(
  found: Comparison,
  choices: Choices,
  passages: [List<Place>],
) -> Map<Text, SplitWord> {
  spec places = all_places(passages)
  claim every one in places {
    every other in places {
      if counts(one, choices)
          and counts(other, choices)
          and found.word_of(one.token.key) == found.word_of(other.token.key) {
        key_of(one.text) == key_of(other.text) or result.has(found.word_of(one.token.key))
      }
    }
  }

  claim result.is_empty() == not has_split_word(places, found, choices)

  // A word is listed only if two of its places really differ.
  claim every name, _ in result {
    any one in places {
      any other in places {
        is_place_of(name, one, found, choices)
          and is_place_of(name, other, found, choices)
          and key_of(one.text) != key_of(other.text)
      }
    }
  }

  spellings = spellings_by_word(found, choices, all_places(passages))
  patterns = patterns_by_word(found, choices, passages)
  var words = Map<Text, SplitWord>()
  for word, ways in spellings {
    if ways.size > 1 {
      words[word] = SplitWord { spellings: ways, patterns: patterns.get(word) else Set() }
    }
  }

  prove every name, _ in words {
    spellings.get(name) is some(its)
      and its.size > 1
      and its.key_at(0) != its.key_at(1)
      and its.has(its.key_at(0))
      and its.has(its.key_at(1))
  }

  prove every name, its in spellings {
    every one, _ in its {
      every other, _ in its { one == other or words.has(name) }
    }
  }

  prove every name, _ in words {
    any one in places {
      any other in places {
        is_place_of(name, one, found, choices)
          and is_place_of(name, other, found, choices)
          and key_of(one.text) != key_of(other.text)
      }
    }
  }

  prove every _, _ in words { has_split_word(places, found, choices) }
  prove words.is_empty() or words.has(words.key_at(0))
  words
}

// Returns each word's spellings by their keys, with the way that each is first written.
pub fn spellings_by_word(
  found: Comparison,
  choices: Choices,
  places: [Place],
) -> Map<Text, Map<Text, Text>> {
  claim are_spellings_of(result, places, found, choices)

  var words = Map<Text, Map<Text, Text>>()
  for place in places {
    if not counts(place, choices) { continue }
    edit ways = words.get_or_insert(found.word_of(place.token.key), Map())
    _ = ways.get_or_insert(key_of(place.text), place.text)
  }

  words
}

// Whether these are just the ways that the places spell each word.
pub spec fn are_spellings_of(
  words: Map<Text, Map<Text, Text>>,
  places: [Place],
  found: Comparison,
  choices: Choices,
) -> Bool {
  (every it in places {
    if counts(it, choices) {
      words.get(found.word_of(it.token.key)) is some(ways) and ways.has(key_of(it.text))
    }
  })
    and every name, ways in words {
      every spelling, _ in ways { is_spelled_so(name, spelling, places, found, choices) }
    }
}

// Whether some place of the word has this spelling.
pub spec fn is_spelled_so(
  word: Text,
  spelling: Text,
  places: [Place],
  found: Comparison,
  choices: Choices,
) -> Bool {
  any it in places {
    is_place_of(word, it, found, choices) and key_of(it.text) == spelling
  }
}

pub fn patterns_by_word(
  found: Comparison,
  choices: Choices,
  passages: [List<Place>],
) -> Map<Text, Set<Forms>> {
  var words = Map<Text, Set<Forms>>()
  for at, passage in found.passages {
    for offer in passage.offers.get(source_of(passage, choices)) {
      place = passages[at][offer.token]
      if offer.is_attested() or place.applied().has(offer) {
        words.get_or_insert(found.word_of(place.token.key), Set()).add(offer.ruling.forms)
      }
    }
  }

  words
}

// Whether two places of one word are spelled differently.
pub spec fn has_split_word(places: [Place], found: Comparison, choices: Choices) -> Bool {
  opaque

  any one in places {
    any other in places {
      word = found.word_of(one.token.key)
      is_place_of(word, one, found, choices)
        and is_place_of(word, other, found, choices)
        and key_of(one.text) != key_of(other.text)
    }
  }
}

pub spec fn is_place_of(word: Text, place: Place, found: Comparison, choices: Choices) -> Bool {
  place.token.is_word
    and not choices.is_exempt(place.token)
    and found.word_of(place.token.key) == word
}

fn counts(place: Place, choices: Choices) -> Bool {
  place.token.is_word and not choices.is_exempt(place.token)
}

// Deciding a pattern may well settle the word, so it isn't named to the teachers until then.
pub fn SplitWord.is_named(self, choices: Choices) -> Bool {
  @patterns.all(forms => side_chosen(choices.patterns, forms) is not none)
}

// Returns the key of the spelling with most of the chosen forms, or on a tie the first.
pub fn SplitWord.preferred(self, choices: Choices, groups: [Text]) -> Text {
  claim @spellings.has(result)

  rulings = choices.patterns.filter(ruling => @patterns.has(ruling.forms))
  known = either_way(@patterns.keys())
  var best: Text = @spellings.key_at(0)
  for spelling, _ in @spellings {
    // A chosen form may be no letter at all, so it's counted where two spellings differ.
    columns = align_by_patterns(split_letters(best, groups), split_letters(spelling, groups), known)
      .map(forms_of)
    gained = columns.count(it => is_chosen_over(it.b, it.a, rulings))
    lost = columns.count(it => is_chosen_over(it.a, it.b, rulings))
    if gained > lost { best = spelling }
  }

  best
}

fn is_chosen_over(form: Str, other: Str, rulings: [Ruling]) -> Bool {
  rulings.any(ruling => ruling.chosen() == form and ruling.replaced() == other)
}
