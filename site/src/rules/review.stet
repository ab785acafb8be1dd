// Tells the teachers what their choices have done, and what's left to decide.
import ./choices { Choices, Extension, Ruling, side_chosen }
import ./comparison { Comparison, Passage }
import ./letters { key_of }
import ./lookalikes { Lookalikes, has_both_words, has_open_pair, lookalikes }
import ./offers { Offer, exchanges_for }
import ./patterns { Evidence, Pattern }
import ./respelling { respell }
import ./settling { Settled, has_exempt, settle_story, source_of }
import ./sides { Both, Side }
import ./split_words { SplitWord, has_split_word, split_words }
import ./tokens { Token }

// A word that's `now` one way in the shared text, and would be `respelled` with `extensions`.
pub data LooseEnd { key word: Text, now: Text, respelled: Text, extensions: List<Extension> }

pub fn open_patterns(found: Comparison, choices: Choices) -> List<Pattern> {
  found.patterns.filter(pattern => side_chosen(choices.patterns, pattern.forms) is none)
}

// Returns the first passage of each word difference that no choice or exemption has settled.
pub fn open_differences(found: Comparison, choices: Choices) -> List<Passage> {
  found.differences.map(difference => found.passages[difference.passages[0]]).filter(passage => {
    side_chosen(choices.words, passage.forms) is none
      and not has_exempt(passage, choices.base, choices)
  })
}

// Returns the words that are spelled in more than one way, though their patterns are all decided.
pub fn open_spellings(found: Comparison, choices: Choices) -> Map<Text, SplitWord> {
  split_words(found, choices, settle_story(found, choices)).filter((_, it) => it.is_named(choices))
}

// Returns the pairs to ask about, which are those whose patterns are all decided.
pub fn open_lookalikes(found: Comparison, choices: Choices) -> List<Lookalikes> {
  lookalikes(found, choices, settle_story(found, choices))
    .filter(it => it.together.is_named(choices))
}

spec fn is_same_word(found: Comparison, one: Token, other: Token) -> Bool {
  one.is_word
    and other.is_word
    and (one.key == other.key or any passage in found.passages {
      passage.kind == :spelling and passage.forms == Both { a: one.key, b: other.key }
    })
}

spec fn is_settled(passage: Passage, choices: Choices) -> Bool {
  (any it in choices.words { it.forms == passage.forms })
    or any token in passage.tokens.get(choices.base) { choices.is_exempt(token) }
}

pub fn is_all_decided(found: Comparison, choices: Choices) -> Bool {
  // A finished text spells no word in two ways, exempt places aside.
  spec places = settle_story(found, choices).flat_map(settled => settled)
  claim every one in places {
    every other in places {
      if result and is_same_word(found, one.token, other.token) {
        key_of(one.text) == key_of(other.text)
          or choices.is_exempt(one.token)
          or choices.is_exempt(other.token)
      }
    }
  }

  // Nor does it have both words of a difference in a few letters, spelled differently, unless the
  // teachers have said that they're different words.
  claim every difference in found.differences {
    if result
        and found.passages[difference.passages[0]].columns.size > 0
        and has_both_words(difference.forms, places, found, choices) {
      any it in choices.answers { it.choice.forms == difference.forms and not it.is_one_word }
    }
  }

  // It's finished only once each pattern and word difference has been settled.
  claim if result {
    every pattern in found.patterns {
      any it in choices.patterns { it.forms == pattern.forms }
    }
  }

  claim every passage in found.passages {
    if result and passage.kind == :word_difference {
      any it in found.passages { it.forms == passage.forms and is_settled(it, choices) }
    }
  }

  // And then nothing but a word with two spellings, or such a pair, keeps it from being finished.
  claim result
    or (any pattern in found.patterns {
      every it in choices.patterns { it.forms != pattern.forms }
    })
    or (any it in found.passages { it.kind == :word_difference and not is_settled(it, choices) })
    or has_open_pair(places, found, choices)
    or has_split_word(places, found, choices)

  story = settle_story(found, choices)
  open_patterns(found, choices).is_empty()
    and open_differences(found, choices).is_empty()
    and split_words(found, choices, story).is_empty()
    and lookalikes(found, choices, story).is_empty()
}

// Returns the words that a chosen form doesn't reach, though the teachers may well want it to.
// Exceptions are left out, since neither version writes those with that form. So is a word that has
// several spellings already, which an offer could give one more. A choice that holds word by word
// says nothing about a word that has no partner.
pub fn loose_ends(found: Comparison, choices: Choices) -> List<LooseEnd> {
  claim every end in result {
    every it in end.extensions { may_be_offered(it, found, settle_story(found, choices)) }
  }

  apostrophe = found.apostrophes.get(choices.base)
  story = settle_story(found, choices)
  split = split_words(found, choices, story)
  rules = choices.patterns.filter(ruling => {
    found.patterns.any(it => it.forms == ruling.forms and not it.holds_word_by_word(ruling.side))
  })

  var ends = Map<Text, LooseEnd>()
  for settled in story {
    invariant every _, end in ends {
      every it in end.extensions { may_be_offered(it, found, story) }
    }

    for it in settled {
      loose = it.loose.filter(offer => {
        offer.basis == :stray or (offer.basis == :unpaired and rules.has(offer.ruling))
      })

      if loose.is_empty() or ends.has(it.token.key) { continue }
      if split.has(found.word_of(it.token.key)) { continue }
      offers = (it.applied + loose).sorted_by(offer => (offer.from, offer.to))
      ends[it.token.key] = LooseEnd {
        word: it.token.key,
        now: it.text,
        respelled: respell(it.token, exchanges_for(offers), apostrophe),
        extensions: loose.map(offer => offer.extension(it.token)),
      }
    }
  }

  ends.values()
}

// A contradicted choice is offered only to a word whose partner has the chosen form.
spec fn may_be_offered(extension: Extension, found: Comparison, story: [List<Settled>]) -> Bool {
  ruling = extension.ruling
  (any it in found.patterns {
    it.forms == ruling.forms and not it.is_contradicted(ruling.side)
  })
    or any settled in story {
      any place in settled {
        place.token.key == extension.word and any it in place.loose {
          it.basis == :stray and it.ruling == ruling and it.from == extension.letter
        }
      }
    }
}

// Whether an exemption keeps this evidence's word out of every pattern's reach.
pub fn is_held(found: Comparison, choices: Choices, evidence: Evidence) -> Bool {
  passage = found.passages[found.words[evidence.word].passage]
  has_exempt(passage, source_of(passage, choices), choices)
}

// Returns the offer that a ruling makes at a counterexample, and what taking it has to save. That's
// first for the word that's in the text, and then for its other spelling, in case the text is
// started from that.
pub fn offer_at(
  found: Comparison,
  choices: Choices,
  evidence: Evidence,
  ruling: Ruling,
) -> (Offer, List<Extension>)? {
  if is_held(found, choices, evidence) { return none }
  passage = found.passages[found.words[evidence.word].passage]
  source = source_of(passage, choices)
  offer = try offer_in(passage, source, evidence, ruling)
  var extensions: List<Extension> = [offer.extension(passage.tokens.get(source)[0])]
  if passage.kind == :spelling and offer_in(passage, source.other(), evidence, ruling) is some(it) {
    extensions.push(it.extension(passage.tokens.get(source.other())[0]))
  }

  (offer, extensions)
}

fn offer_in(passage: Passage, side: Side, evidence: Evidence, ruling: Ruling) -> Offer? {
  (from, to) = evidence.site.letter_range(passage.columns, side)
  passage.offers.get(side)
    .first_where(it => it.ruling == ruling and it.from == from and it.to == to)
}
