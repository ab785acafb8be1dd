// The offers on the Shared text step, which carry a chosen form over to more words.
import ./choices { Choices, Extension }
import ./comparison { Comparison }
import ./offers { exchanges_of }
import ./respelling { respell }
import ./settling { settle_story }
import ./split_words { split_words }
import ./stages { SettledText }

// A word that's `now` one way in the shared text, and would be `respelled` with `extensions`.
pub data LooseEnd { key word: Text, now: Text, respelled: Text, extensions: List<Extension> }

// Returns the words that a chosen form doesn't reach, though the teachers may well want it to.
// Exceptions are left out, since neither version writes those with that form. So is a word that has
// several spellings already, which an offer could give one more. A choice that holds word by word
// says nothing about a word that has no partner.
pub fn loose_ends(found: Comparison, choices: Choices) -> List<LooseEnd> {
  claim every end in result {
    every it in end.extensions { may_be_offered(it, found, settle_story(found, choices)) }
  }

  apostrophe = found.apostrophes.get(choices.base)
  settled = settle_story(found, choices)
  split = split_words(found, choices, settled.passages)
  rules = choices.patterns.filter(ruling => {
    found.patterns.any(it => it.forms == ruling.forms and not it.holds_word_by_word(ruling.side))
  })

  var ends = Map<Text, LooseEnd>()
  for places in settled.passages {
    invariant every _, end in ends {
      every it in end.extensions { may_be_offered(it, found, settled) }
    }

    for it in places {
      loose = it.loose.filter(offer => {
        offer.basis == :stray or (offer.basis == :unpaired and rules.has(offer.ruling))
      })

      if loose.is_empty() or ends.has(it.token.key) { continue }
      if split.has(found.word_of(it.token.key)) { continue }
      offers = (it.applied() + loose).sorted_by(offer => (offer.span.from, offer.span.to))
      ends[it.token.key] = LooseEnd {
        word: it.token.key,
        now: it.text,
        respelled: respell(it.token, exchanges_of(offers), apostrophe),
        extensions: loose.map(offer => offer.extension(it.token)),
      }
    }
  }

  ends.values()
}

// A contradicted choice is offered only to a word whose partner has the chosen form.
spec fn may_be_offered(extension: Extension, found: Comparison, settled: SettledText) -> Bool {
  ruling = extension.ruling
  (any it in found.patterns {
    it.forms == ruling.forms and not it.is_contradicted(ruling.side)
  })
    or any places in settled.passages {
      any place in places {
        place.token.key == extension.word and any it in place.loose {
          it.basis == :stray and it.ruling == ruling and it.span.from == extension.letter
        }
      }
    }
}
