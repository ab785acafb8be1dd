// Makes one text from a comparison and the teachers' choices.
import ./breaks { is_by_chosen_words, is_respaced, with_breaks_kept }
import ./choices { Choices, Ruling }
import ./comparison { Comparison, Passage }
import ./letters { key_of }
import ./lookalikes { answered_spellings, is_answered_for, is_at_difference }
import ./offers { Offer, are_exchanges_of, exchanges_of }
import ./places { Place, SpellingPress, is_spelled, spell_outright }
import ./respelling { Exchange, is_respelling, respell }
import ./sources { source_of }
import ./split_words { whole_spellings }
import ./tokens { Token }

// Returns the shared text's tokens, with a list for each passage.
pub fn settle_story(found: Comparison, choices: Choices) -> List<List<Place>> {
  spec before = settle_words(found, choices)

  // Each place is as `settle_words` left it, unless the teachers have answered that its word is one
  // with another. It then has the spelling at such a difference. An exempt place stays even then.
  // Besides that, a gap by a chosen word may have other white space.
  claim result.size == found.passages.size
  claim every at, places in before {
    result[at].size == places.size and every index, place in places {
      result[at][index] == place
        or (is_respaced(result[at][index], place) and is_by_chosen_words(at, found, choices))
        or (result[at][index].token == place.token
          and not choices.is_exempt(place.token)
          and is_answered_for(found.word_of(place.token.key), found, choices, before)
          and any spelling: Text {
            is_at_difference(spelling, found, choices, before)
              and is_spelled(
                result[at][index],
                spelling,
                found.groups,
                found.apostrophes.get(choices.base),
              )
          })
    }
  }

  // A chosen word is in the text, unless it would displace an exempt one.
  claim every at, passage in found.passages {
    other = choices.base.other()
    if passage.kind == :word_difference {
      takes_other = choices.words.has(Ruling { forms: passage.forms, side: other })
        and every token in passage.tokens.get(choices.base) { not choices.is_exempt(token) }
      result[at].map(it => it.token)
        == passage.tokens.get(if takes_other { other } else { choices.base })
    }
  }

  worded = settle_words(found, choices)
  spellings = answered_spellings(found, choices, worded)
  story = with_breaks_kept(found, choices, worded)
  if spellings.is_empty() { return story }
  story.map(settled => settled.map(place => follow_answers(place, spellings, found, choices)))
}

// A place that has the spelling already is left as it is, with its offers.
fn follow_answers(
  place: Place,
  spellings: Map<Text, Text>,
  found: Comparison,
  choices: Choices,
) -> Place {
  claim result == place
    or (result.token == place.token
      and not choices.is_exempt(place.token)
      and spellings.get(found.word_of(place.token.key)) is some(it)
      and is_spelled(result, it, found.groups, found.apostrophes.get(choices.base)))

  unified = unify(place, spellings, :answer, found, choices)
  if unified.text == place.text { place } else { unified }
}

// Returns the shared text's tokens as they are before any answer makes two words one.
pub fn settle_words(found: Comparison, choices: Choices) -> List<List<Place>> {
  // Each place is as `settle` left it, unless a whole spelling was chosen for its word. An exempt
  // place is as it was left even then.
  claim result.size == found.passages.size
  claim every at, passage in found.passages {
    before = settle(passage, choices, found.apostrophes.get(choices.base))
    result[at].size == before.size and every index, place in before {
      result[at][index].token == place.token
        and (result[at][index].text == place.text
          or (not choices.is_exempt(place.token) and any it in choices.spellings {
            found.word_of(it.word) == found.word_of(place.token.key)
          }))
    }
  }

  claim every at, passage in found.passages {
    result[at].map(it => it.token) == passage.tokens.get(source_of(passage, choices))
  }

  // Each place is written as a chosen whole spelling says, or else as the chosen offers for it do.
  claim every at, passage in found.passages {
    every index, place in result[at] {
      follows_offers(
        place,
        index,
        passage.offers.get(source_of(passage, choices)),
        choices,
        found.apostrophes.get(choices.base),
      )
        or any it in choices.spellings {
          found.word_of(it.word) == found.word_of(place.token.key)
            and is_spelled(place, it.spelling, found.groups, found.apostrophes.get(choices.base))
        }
    }
  }

  story = settle_passages(found, choices)
  spellings = whole_spellings(found, choices, story)
  if spellings.is_empty() { return story }
  story.map(
    settled => settled.map(place => unify(place, spellings, :whole_spelling, found, choices))
  )
}

// Returns the shared text's tokens as they are before any place takes another's spelling.
pub fn settle_passages(found: Comparison, choices: Choices) -> List<List<Place>> {
  apostrophe = found.apostrophes.get(choices.base)
  found.passages.map(passage => settle(passage, choices, apostrophe))
}

// Whether the place has the exchanges of the offers that it took and no others, each of which was
// made for this token and approved, and for this word if it has no example.
spec fn follows_offers(
  place: Place,
  at: Int,
  offers: [Offer],
  choices: Choices,
  apostrophe: Str,
) -> Bool {
  opaque

  any made: List<Exchange> {
    is_respelling(place.text, place.token, made, apostrophe)
      and are_exchanges_of(made, place.applied())
  }
    and every offer in place.applied() + place.loose {
      offers.has(offer) and offer.token == at and choices.patterns.has(offer.ruling)
    }
    and every offer in place.applied() {
      offer.basis is :example | :beside_example
        or choices.extensions.has(offer.extension(place.token))
    }
}

fn unify(
  place: Place,
  spellings: Map<Text, Text>,
  by: SpellingPress,
  found: Comparison,
  choices: Choices,
) -> Place {
  claim result.token == place.token
  claim if choices.is_exempt(place.token) or not spellings.has(found.word_of(place.token.key)) {
    result == place
  }

  claim result == place
    or result == Place { ..place, loose: [] }
    or (spellings.get(found.word_of(place.token.key)) is some(it)
      and is_spelled(result, it, found.groups, found.apostrophes.get(choices.base)))

  token = place.token
  spelling = spellings.get(found.word_of(token.key)) else return place
  if choices.is_exempt(token) { return place }
  if key_of(place.text) == spelling { return Place { ..place, loose: [] } }
  apostrophe = found.apostrophes.get(choices.base)
  spell_outright(token, spelling, by, found.pattern_forms(), found.groups, apostrophe)
}

fn settle(passage: Passage, choices: Choices, apostrophe: Str) -> List<Place> {
  spec start = passage.tokens.get(choices.base)
  spec other = passage.tokens.get(choices.base.other())

  // The words are the starting version's, unless the other's were chosen or are exempt.
  claim result.map(it => it.token) == start
    or (result.map(it => it.token) == other
      and (choices.words.has(Ruling { forms: passage.forms, side: choices.base.other() })
        or other.any(token => choices.is_exempt(token))))

  claim result.map(it => it.token) == passage.tokens.get(source_of(passage, choices))

  // A word is respelled only if one of its patterns has been decided against the way it's written.
  claim every it in result {
    it.text == it.token.text or any offer in it.applied() { choices.patterns.has(offer.ruling) }
  }

  // An exempt word is never respelled, and one in the starting version is never replaced or
  // dropped.
  claim every it in result {
    if choices.is_exempt(it.token) { it.text == it.token.text }
  }

  claim every at, token in start {
    if choices.is_exempt(token) { at < result.size and result[at].text == token.text }
  }

  claim every at, it in result {
    follows_offers(it, at, passage.offers.get(source_of(passage, choices)), choices, apostrophe)
  }

  source = source_of(passage, choices)
  tokens = passage.tokens.get(source)
  List.filled_by(
    tokens.size,
    at => settle_token(tokens[at], at, passage.offers.get(source), choices, apostrophe),
  )
}

fn settle_token(
  token: Token,
  at: Int,
  offers: [Offer],
  choices: Choices,
  apostrophe: Str,
) -> Place {
  claim result.token == token
  claim if choices.is_exempt(token) or result.applied().is_empty() { result.text == token.text }

  claim follows_offers(result, at, offers, choices, apostrophe)

  // Choosing a form respells the words that have examples. Any other takes a choice of its own.
  claim every offer in result.applied() {
    choices.patterns.has(offer.ruling)
      and (offer.basis is :example | :beside_example
        or choices.extensions.has(offer.extension(token)))
  }

  // A chosen form is passed over for none of its examples, unless the word is exempt.
  claim every offer in offers {
    if offer.token == at and offer.basis == :example and choices.patterns.has(offer.ruling) {
      choices.is_exempt(token) or result.applied().has(offer)
    }
  }

  prove is_respelling(token.text, token, [], apostrophe)
  if choices.is_exempt(token) { return Place { token, text: token.text } }
  wanted = offers.filter(offer => offer.token == at and choices.patterns.has(offer.ruling))
  applied = wanted.filter(offer => reaches(offer, token, choices))
  loose = wanted.filter(offer => not reaches(offer, token, choices))
  text = respell(token, exchanges_of(applied), apostrophe)
  Place {
    token,
    text,
    reason: if applied.is_empty() { :unchanged } else { :patterns(applied) },
    loose,
  }
}

// An offer beside an example goes with it, or "sunqu" would become "sunqo", which nobody writes.
fn reaches(offer: Offer, token: Token, choices: Choices) -> Bool {
  not offer.needs_press() or choices.extensions.has(offer.extension(token))
}
