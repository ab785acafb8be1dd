// Makes one text from a comparison and the teachers' choices.
import ./breaks { is_by_chosen_words, is_respaced, with_breaks_kept }
import ./choices { Choices, Ruling }
import ./comparison { Comparison, Passage, compare }
import ./groups { split_letters }
import ./joining { joins_groups }
import ./letters { key_of }
import ./lookalikes { answered_spellings, is_answered_for, is_at_difference }
import ./offers { Offer, are_exchanges_of, exchanges_for }
import ./respelling { Exchange, exchanged, is_respelling, respell }
import ./shapes { Shape, differs_only_in_shape }
import ./sides { Both, Side }
import ./split_words { whole_spellings }
import ./tokens { Token }

// A token of the shared text. `loose` has the offers that a chosen pattern would make here, if the
// teachers carried it over to this word.
pub data Settled {
  token: Token,
  text: Text,
  applied: List<Offer> = [],
  loose: List<Offer> = [],
  // What was done to the token in place of any offers, if it took another place's whole spelling.
  unified: List<Exchange>? = none,
  // Whether that was because the teachers answered that two words are one.
  is_answered: Bool = false,
}

// Returns what has been done to the token, by whichever choice.
pub fn Settled.exchanges(self) -> List<Exchange> { @unified else exchanges_for(@applied) }

// Whether the text has an offer's new form.
pub fn Settled.follows(self, offer: Offer) -> Bool { @exchanges().has(offer.exchange()) }

// Returns the place as the finished text has it.
pub fn Settled.written(self, choices: Choices, shape: Shape) -> Text {
  claim differs_only_in_shape(result, @text)

  // Punctuation and exempt words keep their marks, and every other word takes the shape.
  claim if shape == :as_pasted or not @token.is_word or choices.is_exempt(@token) {
    result == @text
  } else {
    result == shape.write(@text, keeps_last: @token.may_end_quote)
  }

  if shape == :as_pasted or not @token.is_word { return @text }
  shaped = shape.write(@text, keeps_last: @token.may_end_quote)
  if shaped != @text and choices.is_exempt(@token) { @text } else { shaped }
}

// Returns the version whose words the shared text has in this passage.
pub fn source_of(passage: Passage, choices: Choices) -> Side {
  other = choices.base.other()
  takes_other = not has_exempt(passage, choices.base, choices) and match passage.kind {
    :same => false
    :spelling => has_exempt(passage, other, choices)
    :word_difference => choices.words.has(Ruling { forms: passage.forms, side: other })
  }

  if takes_other { other } else { choices.base }
}

pub fn has_exempt(passage: Passage, side: Side, choices: Choices) -> Bool {
  passage.tokens.get(side).any(token => choices.is_exempt(token))
}

// Returns the shared text's tokens, with a list for each passage.
pub fn settle_story(found: Comparison, choices: Choices) -> List<List<Settled>> {
  spec before = settle_words(found, choices)

  // Each place is as `settle_words` left it, unless the teachers have answered that its word is one
  // with another. It then has the spelling at such a difference. An exempt place stays even then.
  // Besides that, a gap by a chosen word may have other white space.
  claim result.size == found.passages.size
  claim every at, places in before {
    result[at].size == places.size and every index, place in places {
      result[at][index] == place
        or (is_respaced(result[at][index], place) and is_by_chosen_words(at, found, choices))
        or (result[at][index].token == place.token
          and not choices.is_exempt(place.token)
          and is_answered_for(found.word_of(place.token.key), found, choices, before)
          and any spelling: Text {
            is_at_difference(spelling, found, choices, before)
              and is_spelled(result[at][index], spelling, found, choices.base)
          })
    }
  }

  // A chosen word is in the text, unless it would displace an exempt one.
  claim every at, passage in found.passages {
    other = choices.base.other()
    if passage.kind == :word_difference {
      takes_other = choices.words.has(Ruling { forms: passage.forms, side: other })
        and every token in passage.tokens.get(choices.base) { not choices.is_exempt(token) }
      result[at].map(it => it.token)
        == passage.tokens.get(if takes_other { other } else { choices.base })
    }
  }

  worded = settle_words(found, choices)
  spellings = answered_spellings(found, choices, worded)
  story = with_breaks_kept(found, choices, worded)
  if spellings.is_empty() { return story }
  story.map(settled => settled.map(place => follow_answers(place, spellings, found, choices)))
}

// A place that has the spelling already is left as it is, with its offers.
fn follow_answers(
  place: Settled,
  spellings: Map<Text, Text>,
  found: Comparison,
  choices: Choices,
) -> Settled {
  claim result == place
    or (result.token == place.token
      and not choices.is_exempt(place.token)
      and spellings.get(found.word_of(place.token.key)) is some(it)
      and is_spelled(result, it, found, choices.base))

  unified = unify(place, spellings, found, choices)
  if unified.text == place.text { place } else { Settled { ..unified, is_answered: true } }
}

// Returns the shared text's tokens as they are before any answer makes two words one.
pub fn settle_words(found: Comparison, choices: Choices) -> List<List<Settled>> {
  // Each place is as `settle` left it, unless a whole spelling was chosen for its word. An exempt
  // place is as it was left even then.
  claim result.size == found.passages.size
  claim every at, passage in found.passages {
    before = settle(passage, choices, found.apostrophes.get(choices.base))
    result[at].size == before.size and every index, place in before {
      result[at][index].token == place.token
        and (result[at][index].text == place.text
          or (not choices.is_exempt(place.token) and any it in choices.spellings {
            found.word_of(it.word) == found.word_of(place.token.key)
          }))
    }
  }

  claim every at, passage in found.passages {
    result[at].map(it => it.token) == passage.tokens.get(source_of(passage, choices))
  }

  // Each place is written as a chosen whole spelling says, or else as the chosen offers for it do.
  claim every at, passage in found.passages {
    every index, place in result[at] {
      follows_offers(
        place,
        index,
        passage.offers.get(source_of(passage, choices)),
        choices,
        found.apostrophes.get(choices.base),
      )
        or any it in choices.spellings {
          found.word_of(it.word) == found.word_of(place.token.key)
            and is_spelled(place, it.spelling, found, choices.base)
        }
    }
  }

  story = settle_passages(found, choices)
  spellings = whole_spellings(found, choices, story)
  if spellings.is_empty() { return story }
  story.map(settled => settled.map(place => unify(place, spellings, found, choices)))
}

// Returns the shared text's tokens as they are before any place takes another's spelling.
pub fn settle_passages(found: Comparison, choices: Choices) -> List<List<Settled>> {
  apostrophe = found.apostrophes.get(choices.base)
  found.passages.map(passage => settle(passage, choices, apostrophe))
}

// Whether the place has the exchanges of the offers that it took and no others, each of which was
// made for this token and approved, and for this word if it has no example.
spec fn follows_offers(
  place: Settled,
  at: Int,
  offers: [Offer],
  choices: Choices,
  apostrophe: Str,
) -> Bool {
  opaque

  any made: List<Exchange> {
    is_respelling(place.text, place.token, made, apostrophe)
      and are_exchanges_of(made, place.applied)
  }
    and every offer in place.applied + place.loose {
      offers.has(offer) and offer.token == at and choices.patterns.has(offer.ruling)
    }
    and every offer in place.applied {
      offer.basis is :example | :beside_example
        or choices.extensions.has(offer.extension(place.token))
    }
}

// Whether the place has just the exchanges that turn its letters into those of `spelling`.
spec fn is_spelled(place: Settled, spelling: Str, found: Comparison, base: Side) -> Bool {
  opaque

  place.unified is some(made)
    and place.loose.is_empty()
    and is_respelling(place.text, place.token, made, found.apostrophes.get(base))
    and exchanged(place.token.letters, made, :keys)
      == split_letters(spelling, found.groups).flat_map(it => it.key.bytes)
}

fn unify(
  place: Settled,
  spellings: Map<Text, Text>,
  found: Comparison,
  choices: Choices,
) -> Settled {
  claim result.token == place.token
  claim if choices.is_exempt(place.token) or not spellings.has(found.word_of(place.token.key)) {
    result == place
  }

  claim result == place
    or result == Settled { ..place, loose: [] }
    or (spellings.get(found.word_of(place.token.key)) is some(it)
      and is_spelled(result, it, found, choices.base))

  token = place.token
  spelling = spellings.get(found.word_of(token.key)) else return place
  if choices.is_exempt(token) { return place }
  if key_of(place.text) == spelling { return Settled { ..place, loose: [] } }
  exchanges = found.exchanges_for(token, spelling)
  text = respell(token, exchanges, found.apostrophes.get(choices.base))
  Settled { token, text, unified: exchanges }
}

fn settle(passage: Passage, choices: Choices, apostrophe: Str) -> List<Settled> {
  spec start = passage.tokens.get(choices.base)
  spec other = passage.tokens.get(choices.base.other())

  // The words are the starting version's, unless the other's were chosen or are exempt.
  claim result.map(it => it.token) == start
    or (result.map(it => it.token) == other
      and (choices.words.has(Ruling { forms: passage.forms, side: choices.base.other() })
        or other.any(token => choices.is_exempt(token))))

  claim result.map(it => it.token) == passage.tokens.get(source_of(passage, choices))

  // A word is respelled only if one of its patterns has been decided against the way it's written.
  claim every it in result {
    it.text == it.token.text or any offer in it.applied { choices.patterns.has(offer.ruling) }
  }

  // An exempt word is never respelled, and one in the starting version is never replaced or
  // dropped.
  claim every it in result {
    if choices.is_exempt(it.token) { it.text == it.token.text }
  }

  claim every at, token in start {
    if choices.is_exempt(token) { at < result.size and result[at].text == token.text }
  }

  claim every at, it in result {
    follows_offers(it, at, passage.offers.get(source_of(passage, choices)), choices, apostrophe)
  }

  source = source_of(passage, choices)
  tokens = passage.tokens.get(source)
  List.filled_by(
    tokens.size,
    at => settle_token(tokens[at], at, passage.offers.get(source), choices, apostrophe),
  )
}

fn settle_token(
  token: Token,
  at: Int,
  offers: [Offer],
  choices: Choices,
  apostrophe: Str,
) -> Settled {
  claim result.token == token
  claim if choices.is_exempt(token) or result.applied.is_empty() { result.text == token.text }

  claim follows_offers(result, at, offers, choices, apostrophe)

  // Choosing a form respells the words that have examples. Any other takes a choice of its own.
  claim every offer in result.applied {
    choices.patterns.has(offer.ruling)
      and (offer.basis is :example | :beside_example
        or choices.extensions.has(offer.extension(token)))
  }

  // A chosen form is passed over for none of its examples, unless the word is exempt.
  claim every offer in offers {
    if offer.token == at and offer.basis == :example and choices.patterns.has(offer.ruling) {
      choices.is_exempt(token) or result.applied.has(offer)
    }
  }

  prove is_respelling(token.text, token, [], apostrophe)
  if choices.is_exempt(token) { return Settled { token, text: token.text } }
  wanted = offers.filter(offer => offer.token == at and choices.patterns.has(offer.ruling))
  applied = wanted.filter(offer => reaches(offer, token, choices))
  loose = wanted.filter(offer => not reaches(offer, token, choices))
  text = respell(token, exchanges_for(applied), apostrophe)
  Settled { token, text, applied, loose }
}

// An offer beside an example goes with it, or "sunqu" would become "sunqo", which nobody writes.
fn reaches(offer: Offer, token: Token, choices: Choices) -> Bool {
  not offer.needs_press() or choices.extensions.has(offer.extension(token))
}

// Returns the text that's copied and downloaded, for a story with one version or two.
pub fn joined_text(places: [Settled], choices: Choices, shape: Shape) -> Text {
  claim result == places.flat_map(place => place.written(choices, shape).bytes)
  claim if shape == :as_pasted { result == bytes_of(places) }

  // Choosing a shape changes nothing in the text but the shape of apostrophes.
  claim differs_only_in_shape(result, bytes_of(places))

  var text = ""
  for done, place in places {
    // Each place is whole characters, so the two texts line up as their places do.
    invariant is_utf8(bytes_of(places[..done]))
    invariant differs_only_in_shape(text, bytes_of(places[..done]))

    proof utf8_join(bytes_of(places[..done]), place.text)
    text.add(place.written(choices, shape))
  }

  text
}

pub fn shared_text(comparison: Comparison, choices: Choices, shape: Shape = :as_pasted) -> Text {
  // With no choices, it's the starting version, to the letter.
  claim if has_no_choices(choices) and shape == :as_pasted {
    result == comparison.pasted(choices.base)
  }

  // It's made of the very places that the other claims are about.
  spec places = settle_story(comparison, choices).flat_map(settled => settled)
  claim result == places.flat_map(place => place.written(choices, shape).bytes)
  claim if shape == :as_pasted { result == bytes_of(places) }
  claim differs_only_in_shape(result, bytes_of(places))

  story = settle_story(comparison, choices)
  proof if has_no_choices(choices) { reads_as_pasted(story, comparison, choices.base) }
  joined_text(story.flat_map(settled => settled), choices, shape)
}

pub proof fn nothing_changes_without_a_choice(texts: Both<Text>, groups: [Text], choices: Choices) {
  require has_no_choices(choices)

  claim if compare(texts, groups) returns found and shared_text(found, choices) returns text {
    text == texts.get(choices.base)
  }
}

spec fn has_no_choices(choices: Choices) -> Bool {
  choices.patterns.is_empty()
    and choices.words.is_empty()
    and choices.exempt.is_empty()
    and choices.spellings.is_empty()
}

spec fn bytes_of(places: [Settled]) -> [u8] { places.flat_map(place => place.text.bytes) }

proof fn reads_as_pasted(story: [List<Settled>], found: Comparison, side: Side) {
  require story.size == found.passages.size
  require every at, passage in found.passages {
    story[at].map(it => it.text) == passage.tokens.get(side).map(it => it.text)
  }

  claim bytes_of(story.flat_map(settled => settled)) == found.pasted(side)

  spec pasted = found.passages.map(passage => passage.tokens.get(side))
  prove every at, tokens in pasted {
    bytes_of(story[at]) == tokens.flat_map(it => it.text.bytes)
  } by {
    flat_map_same(story[at], it => it.text.bytes, tokens, it => it.text.bytes)
  }

  joins_groups(story, it => bytes_of(it), it => it, it => it.text.bytes)
  flat_map_same(story, it => bytes_of(it), pasted, tokens => tokens.flat_map(it => it.text.bytes))
  joins_groups(
    pasted,
    tokens => tokens.flat_map(it => it.text.bytes),
    it => it,
    it => it.text.bytes,
  )
  flat_map_same(pasted, it => it, found.passages, it => it.tokens.get(side))
}
