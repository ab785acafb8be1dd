// Applies approved offers to one word.
import unicode
import ./letters { Letter, is_capitalized, written_text }
import ./offers { Offer }
import ./tokens { Token }

// Some whole letters of a word, and the offer that replaces them, if there's one.
data Piece { letters: List<Letter>, offer: Offer? = none }

// `offers` are in order. A new letter that has an apostrophe is written with `apostrophe`.
pub fn respell(word: Token, offers: [Offer], apostrophe: Str) -> Text {
  claim if offers.is_empty() { result == word.text }

  if offers.is_empty() { return word.text }
  var text = "", at = 0
  for piece in cut_pieces(word.letters, offers) {
    was = written_text(piece.letters)
    now = if piece.offer is some(offer) {
      with_capital(offer.ruling.chosen().replace("'", apostrophe), is_capitalized(was))
    } else if at == 0 and not text.is_empty() {
      with_capital(was, false)  // A letter has been added in front, and takes over the capital.
    } else {
      was
    }

    text.add(now)
    at += piece.letters.size
  }

  if word.letters.size > 1 and word.text == unicode.upper(word.text) { return unicode.upper(text) }
  if is_capitalized(word.text) { with_capital(text, true) } else { text }
}

// Of two offers that overlap, the first is used.
fn cut_pieces(letters: [Letter], offers: [Offer]) -> List<Piece> {
  // The word is only ever cut between letters, and only where an offer says.
  claim result.flat_map(piece => piece.letters) == letters
  claim every piece in result {
    if piece.offer is some(offer) {
      offers.has(offer)
        and offer.to <= letters.size
        and piece.letters == letters[offer.from..offer.to]
    }
  }

  var pieces = List<Piece>(), at: Size = 0
  for offer in offers {
    if offer.from < at { continue }
    pieces.push(Piece { letters: letters[at..offer.from] })
    pieces.push(Piece { letters: letters[offer.from..offer.to], offer })
    at = offer.to
  }

  pieces.push(Piece { letters: letters[at..] })
  pieces
}

fn with_capital(text: Str, has_capital: Bool) -> Text {
  var cased = ""
  for char in text.chars {
    cased.push_char(
      if not cased.is_empty() {
        char
      } else if has_capital {
        unicode.upper_char(char)
      } else {
        unicode.lower_char(char)
      }
    )
  }

  cased
}
