// The first stage of the shared text, which takes the chosen words and applies the chosen patterns.
import ./choices { Choices, Ruling }
import ./comparison { Comparison, Passage }
import ./offers { Offer, are_exchanges_of, exchanges_of }
import ./places { Place }
import ./respelling { Exchange, is_respelling, respell }
import ./sources { source_of }
import ./stages { AfterChoices }
import ./tokens { Token }

pub fn apply_choices(found: Comparison, choices: Choices) -> AfterChoices {
  spec apostrophe_used = found.apostrophes.get(choices.base)
  claim result.passages.size == found.passages.size
  claim every at, passage in found.passages {
    result.passages[at] == apply_to_passage(passage, choices, apostrophe_used)
  }

  claim every at, passage in found.passages {
    result.passages[at].map(it => it.token) == passage.tokens.get(source_of(passage, choices))
  }

  // Each place is written as the chosen offers for it say.
  claim every at, passage in found.passages {
    offers = passage.offers.get(source_of(passage, choices))
    every index, place in result.passages[at] {
      follows_offers(place, index, offers, choices, apostrophe_used)
    }
  }

  apostrophe = found.apostrophes.get(choices.base)
  AfterChoices { passages: found.passages.map(it => apply_to_passage(it, choices, apostrophe)) }
}

fn apply_to_passage(passage: Passage, choices: Choices, apostrophe: Str) -> List<Place> {
  spec start = passage.tokens.get(choices.base)
  spec other = passage.tokens.get(choices.base.other())

  // The words are the starting version's, unless the other's were chosen or are exempt.
  claim result.map(it => it.token) == start
    or (result.map(it => it.token) == other
      and (choices.words.has(Ruling { forms: passage.forms, side: choices.base.other() })
        or other.any(token => choices.is_exempt(token))))

  claim result.map(it => it.token) == passage.tokens.get(source_of(passage, choices))

  // A word is respelled only if one of its patterns has been decided against the way it's written.
  claim every it in result {
    it.text == it.token.text or any offer in it.applied() { choices.patterns.has(offer.ruling) }
  }

  // An exempt word is never respelled, and one in the starting version is never replaced or
  // dropped.
  claim every it in result {
    if choices.is_exempt(it.token) { it.text == it.token.text }
  }

  claim every at, token in start {
    if choices.is_exempt(token) { at < result.size and result[at].text == token.text }
  }

  claim every at, it in result {
    follows_offers(it, at, passage.offers.get(source_of(passage, choices)), choices, apostrophe)
  }

  source = source_of(passage, choices)
  tokens = passage.tokens.get(source)
  List.filled_by(
    tokens.size,
    at => apply_patterns(tokens[at], at, passage.offers.get(source), choices, apostrophe),
  )
}

fn apply_patterns(
  token: Token,
  at: Int,
  offers: [Offer],
  choices: Choices,
  apostrophe: Str,
) -> Place {
  claim result.token == token
  claim if choices.is_exempt(token) or result.applied().is_empty() { result.text == token.text }

  claim follows_offers(result, at, offers, choices, apostrophe)

  // Choosing a form respells the words that have examples. Any other takes a choice of its own.
  claim every offer in result.applied() {
    choices.patterns.has(offer.ruling)
      and (offer.basis is :example | :beside_example
        or choices.extensions.has(offer.extension(token)))
  }

  // A chosen form is passed over for none of its examples, unless the word is exempt.
  claim every offer in offers {
    if offer.token == at and offer.basis == :example and choices.patterns.has(offer.ruling) {
      choices.is_exempt(token) or result.applied().has(offer)
    }
  }

  prove is_respelling(token.text, token, [], apostrophe)
  if choices.is_exempt(token) { return Place { token, text: token.text } }
  wanted = offers.filter(offer => offer.token == at and choices.patterns.has(offer.ruling))
  applied = wanted.filter(offer => reaches(offer, token, choices))
  loose = wanted.filter(offer => not reaches(offer, token, choices))
  text = respell(token, exchanges_of(applied), apostrophe)
  Place {
    token,
    text,
    reason: if applied.is_empty() { :unchanged } else { :patterns(applied) },
    loose,
  }
}

// An offer beside an example goes with it, or "sunqu" would become "sunqo", which nobody writes.
fn reaches(offer: Offer, token: Token, choices: Choices) -> Bool {
  not offer.needs_press() or choices.extensions.has(offer.extension(token))
}

// Whether the place has the exchanges of the offers that it took and no others, each of which was
// made for this token and approved, and for this word if it has no example.
spec fn follows_offers(
  place: Place,
  at: Int,
  offers: [Offer],
  choices: Choices,
  apostrophe: Str,
) -> Bool {
  opaque

  any made: List<Exchange> {
    is_respelling(place.text, place.token, made, apostrophe)
      and are_exchanges_of(made, place.applied())
  }
    and every offer in place.applied() + place.loose {
      offers.has(offer) and offer.token == at and choices.patterns.has(offer.ruling)
    }
    and every offer in place.applied() {
      offer.basis is :example | :beside_example
        or choices.extensions.has(offer.extension(place.token))
    }
}
