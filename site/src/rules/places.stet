// A place is one word or gap of the shared text, in a story with one version or two.
import ./choices { Choices }
import ./offers { Offer, exchanges_for }
import ./respelling { Exchange }
import ./shapes { Shape, differs_only_in_shape }
import ./tokens { Token }

// `loose` has the offers that a chosen pattern would make here, if the teachers carried it over to
// this word.
pub data Place {
  token: Token,
  text: Text,
  applied: List<Offer> = [],
  loose: List<Offer> = [],
  // What was done to the token in place of any offers, if it took another place's whole spelling.
  unified: List<Exchange>? = none,
  // Whether that was because the teachers answered that two words are one.
  is_answered: Bool = false,
}

// Returns what has been done to the token, by whichever choice.
pub fn Place.exchanges(self) -> List<Exchange> { @unified else exchanges_for(@applied) }

// Whether the text has an offer's new form.
pub fn Place.follows(self, offer: Offer) -> Bool { @exchanges().has(offer.exchange()) }

// Returns the place as the finished text has it.
pub fn Place.written(self, choices: Choices, shape: Shape) -> Text {
  claim differs_only_in_shape(result, @text)

  // Punctuation and exempt words keep their marks, and every other word takes the shape.
  claim if shape == :as_pasted or not @token.is_word or choices.is_exempt(@token) {
    result == @text
  } else {
    result == shape.write(@text, keeps_last: @token.may_end_quote)
  }

  if shape == :as_pasted or not @token.is_word { return @text }
  shaped = shape.write(@text, keeps_last: @token.may_end_quote)
  if shaped != @text and choices.is_exempt(@token) { @text } else { shaped }
}
