// A place is one word or gap of the shared text, in a story with one version or two.
import ./choices { Choices }
import ./groups { split_letters }
import ./offers { Offer, exchanges_of }
import ./respelling { Exchange, exchanged, exchanges_between, is_respelling, respell }
import ./shapes { Shape, differs_only_in_shape }
import ./sides { Forms }
import ./tokens { Token }

// `loose` has the offers that a chosen pattern would make here, if the teachers carried it over to
// this word.
pub data Place { token: Token, text: Text, reason: Reason = :unchanged, loose: List<Offer> = [] }

// Why the text is what it is, given the token. Which version the token came from is `source_of`.
pub type Reason =
  | unchanged
  // It took these offers, of which there's at least one.
  | patterns(applied: List<Offer>)
  // A press gave it a spelling outright, in place of any offers.
  | spelled(by: SpellingPress, made: List<Exchange>)

// The first two are for a story with two versions, and the others for a story with one.
pub type SpellingPress = whole_spelling | answer | accepted_proposal | own_spelling

pub fn Place.applied(self) -> [Offer] {
  if @reason is :patterns(applied) { applied } else { [] }
}

// Returns what has been done to the token, for whichever reason.
pub fn Place.exchanges(self) -> List<Exchange> {
  match @reason {
    :unchanged => []
    :patterns(applied) => exchanges_of(applied)
    :spelled(_, made) => made
  }
}

// Whether the text has an offer's new form.
pub fn Place.follows(self, offer: Offer) -> Bool { @exchanges().has(offer.exchange()) }

// Returns the place as the finished text has it.
pub fn Place.written(self, choices: Choices, shape: Shape) -> Text {
  claim differs_only_in_shape(result, @text)

  // Punctuation and exempt words keep their marks, and every other word takes the shape.
  claim if shape == :as_pasted or not @token.is_word or choices.is_exempt(@token) {
    result == @text
  } else {
    result == shape.write(@text, keeps_last: @token.may_end_quote)
  }

  if shape == :as_pasted or not @token.is_word { return @text }
  shaped = shape.write(@text, keeps_last: @token.may_end_quote)
  if shaped != @text and choices.is_exempt(@token) { @text } else { shaped }
}

// Gives a token a spelling outright, and keeps its capitals. `spelling` is a key. The two are lined
// up by the story's `patterns` if they can be, so that `follows` finds the patterns' forms in it.
pub fn spell_outright(
  token: Token,
  spelling: Str,
  by: SpellingPress,
  patterns: [Forms],
  groups: [Text],
  apostrophe: Str,
) -> Place {
  claim result.token == token and is_spelled(result, spelling, groups, apostrophe)

  made = exchanges_between(token.letters, split_letters(spelling, groups), patterns)
  Place { token, text: respell(token, made, apostrophe), reason: :spelled(by, made) }
}

// Whether the place has just the exchanges that turn its letters into those of `spelling`.
pub spec fn is_spelled(place: Place, spelling: Str, groups: [Text], apostrophe: Str) -> Bool {
  opaque

  place.reason is :spelled(_, made)
    and place.loose.is_empty()
    and is_respelling(place.text, place.token, made, apostrophe)
    and exchanged(place.token.letters, made, :keys)
      == split_letters(spelling, groups).flat_map(it => it.key.bytes)
}
