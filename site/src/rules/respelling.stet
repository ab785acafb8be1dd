// Exchanges some letters of one word, and keeps its capitals.
import unicode
import ./columns { align_letters, differs }
import ./letters { Letter, is_capitalized, key_text, written_text }
import ./tokens { Token }

// Puts `form`, which is a key, in place of a word's letters `from..to`.
pub data Exchange { from: Size, to: Size, form: Text } where from <= to

// Some whole letters of a word, and the exchange that replaces them, if there's one.
data Piece { letters: List<Letter>, exchange: Exchange? = none }

// `exchanges` are in order, and don't overlap. A new letter that has an apostrophe is written with
// `apostrophe`.
pub fn respell(word: Token, exchanges: [Exchange], apostrophe: Str) -> Text {
  claim if exchanges.is_empty() { result == word.text }

  if exchanges.is_empty() { return word.text }
  var text = "", at = 0
  for piece in cut_pieces(word.letters, exchanges) {
    was = written_text(piece.letters)
    now = if piece.exchange is some(exchange) {
      with_capital(exchange.form.replace("'", apostrophe), is_capitalized(was))
    } else if at == 0 and not text.is_empty() {
      with_capital(was, false)  // A letter has been added in front, and takes over the capital.
    } else {
      was
    }

    text.add(now)
    at += piece.letters.size
  }

  if word.letters.size > 1 and word.text == unicode.upper(word.text) { return unicode.upper(text) }
  if is_capitalized(word.text) { with_capital(text, true) } else { text }
}

// Returns the exchanges that turn one spelling into another.
pub fn exchanges_between(was: [Letter], now: [Letter]) -> List<Exchange> {
  var exchanges = List<Exchange>(), from: Size = 0
  for column in align_letters(was, now) {
    to = from + column.a.size
    if differs(column) {
      exchanges.push(Exchange { from, to, form: key_text(column.b) })
    }

    from = to
  }

  exchanges
}

// `exchanges` are sorted. Of two that overlap, or add letters at the same place, the first is kept.
pub fn without_overlaps(exchanges: [Exchange]) -> List<Exchange> {
  claim every it in result { exchanges.has(it) }
  claim are_apart(result)
  claim if are_apart(exchanges) { result == exchanges }

  var kept = List<Exchange>()
  for done, exchange in exchanges {
    invariant if are_apart(exchanges) { kept == exchanges[..done] }

    if kept.last() is some(last) and (exchange.from < last.to or exchange.to == last.from) {
      continue
    }

    kept.push(exchange)
  }

  kept
}

spec fn are_apart(exchanges: [Exchange]) -> Bool {
  every at in 1..exchanges.size {
    exchanges[at - 1].to <= exchanges[at].from and exchanges[at - 1].from < exchanges[at].to
  }
}

fn cut_pieces(letters: [Letter], exchanges: [Exchange]) -> List<Piece> {
  // The word is only ever cut between letters, and only where an exchange says.
  claim result.flat_map(piece => piece.letters) == letters
  claim every piece in result {
    if piece.exchange is some(exchange) {
      exchanges.has(exchange)
        and exchange.to <= letters.size
        and piece.letters == letters[exchange.from..exchange.to]
    }
  }

  var pieces = List<Piece>(), at: Size = 0
  for exchange in exchanges {
    pieces.push(Piece { letters: letters[at..exchange.from] })
    pieces.push(Piece { letters: letters[exchange.from..exchange.to], exchange })
    at = exchange.to
  }

  pieces.push(Piece { letters: letters[at..] })
  pieces
}

fn with_capital(text: Str, has_capital: Bool) -> Text {
  var cased = ""
  for char in text.chars {
    cased.push_char(
      if not cased.is_empty() {
        char
      } else if has_capital {
        unicode.upper_char(char)
      } else {
        unicode.lower_char(char)
      }
    )
  }

  cased
}
