// Finds the words that the shared text spells in more than one way.
import ./choices { Choices, side_chosen }
import ./comparison { Comparison }
import ./letters { key_of }
import ./settling { Settled, source_of }
import ./sides { Forms }

pub data SplitWord {
  // Each spelling's key, with the way that it's first written, in the order of the text.
  spellings: Map<Text, Text> = Map(),
  // The patterns that the versions differ by in this word, or that have been carried over to it.
  patterns: Set<Forms> = Set(),
}

// Returns each such word under its `Comparison.word_of`. Exempt places are left out.
pub fn split_words(
  found: Comparison,
  choices: Choices,
  story: [List<Settled>],
) -> Map<Text, SplitWord> {
  var words = Map<Text, SplitWord>()
  for settled in story {
    for it in settled {
      if not it.token.is_word or choices.is_exempt(it.token) { continue }
      edit word = words.get_or_insert(found.word_of(it.token.key), SplitWord {})
      spelling = key_of(it.text)
      if not word.spellings.has(spelling) { word.spellings[spelling] = it.text }
    }
  }

  words.retain((_, word) => word.spellings.size > 1)
  for at, passage in found.passages {
    for offer in passage.offers.get(source_of(passage, choices)) {
      place = story[at][offer.token]
      if not offer.is_attested() and not place.applied.has(offer) { continue }
      if edit words.get(found.word_of(place.token.key)) is some(word) {
        word.patterns.add(offer.ruling.forms)
      }
    }
  }

  words
}

// Deciding a pattern may well settle the word, so it isn't named to the teachers until then.
pub fn SplitWord.is_named(self, choices: Choices) -> Bool {
  @patterns.all(forms => side_chosen(choices.patterns, forms) is not none)
}
