// Exchanges some letters of one word, and keeps its capitals.
import unicode
import ./columns { differs }
import ./letters { Letter, is_capitalized, key_text, written_text }
import ./pattern_alignment { align_by_patterns }
import ./sides { Forms, either_way }
import ./spans { Span }
import ./tokens { Token }

// Puts `form`, which is a key, in place of some of a word's letters.
pub data Exchange { span: Span, form: Text }

// Some whole letters of a word, and the exchange that replaces them, if there's one.
data Piece { letters: List<Letter>, exchange: Exchange? = none }

// `exchanges` are in order, and don't overlap. A new letter that has an apostrophe is written with
// `apostrophe`.
pub fn respell(word: Token, exchanges: [Exchange], apostrophe: Str) -> Text {
  claim if exchanges.is_empty() { result == word.text }
  claim is_respelling(result, word, exchanges, apostrophe)

  if exchanges.is_empty() { return word.text }
  text = write_pieces(cut_pieces(word.letters, exchanges), apostrophe, capital_run(word.letters))
  if word.letters.size > 1 and word.text == unicode.upper(word.text) { return unicode.upper(text) }
  if is_capitalized(word.text) { with_capital(text, true) } else { text }
}

// Returns how many letters at the start are in capitals, as in "UGELpi". One alone is no run.
fn capital_run(letters: [Letter]) -> Int {
  end = letters.find_where(it => it.written != unicode.upper(it.written)) else letters.size
  if letters[..end].count(it => is_capitalized(it.written)) > 1 { end } else { 0 }
}

fn write_pieces(pieces: [Piece], apostrophe: Str, capitals: Int) -> Text {
  claim is_recased(result, pieces.flat_map(it => it.spelled(:written(apostrophe))))

  var text = "", at = 0
  for done, piece in pieces {
    invariant is_recased(text, pieces[..done].flat_map(it => it.spelled(:written(apostrophe))))

    was = written_text(piece.letters)

    // A letter that has been added in front takes over the capital.
    loses_capital = at == 0 and not text.is_empty() and capitals == 0
    now = if piece.exchange is some(exchange) and at < capitals {
      in_capitals(exchange.form.replace("'", apostrophe))
    } else if piece.exchange is some(exchange) {
      with_capital(
        exchange.form.replace("'", apostrophe),
        is_capitalized(was) and not loses_capital,
      )
    } else if loses_capital {
      with_capital(was, false)
    } else {
      was
    }

    spec before = pieces[..done].flat_map(it => it.spelled(:written(apostrophe)))
    proof utf8_join(before, piece.spelled(:written(apostrophe)))
    text.add(now)
    at += piece.letters.size
  }

  text
}

// Returns the exchanges that turn one spelling into another. They're those of the `patterns`, if
// that can be.
pub fn exchanges_between(was: [Letter], now: [Letter], patterns: [Forms]) -> List<Exchange> {
  claim exchanged(was, result, :keys) == now.flat_map(it => it.key.bytes)

  columns = align_by_patterns(was, now, either_way(patterns))
  var exchanges = List<Exchange>(), from: Size = 0
  for done, column in columns {
    invariant from == columns[..done].flat_map(it => it.a).size
    invariant exchanged(columns[..done].flat_map(it => it.a), exchanges, :keys)
      == spelled(columns[..done].flat_map(it => it.b), :keys)

    to = from + column.a.size
    proof keeps_the_rest(columns[..done].flat_map(it => it.a), column.a, exchanges, :keys)
    if differs(column) {
      exchanges.push(Exchange { span: Span { from, to }, form: key_text(column.b) })
    }

    from = to
  }

  exchanges
}

// `exchanges` are sorted. Of two that overlap, or add letters at the same point, the first is kept.
pub fn without_overlaps(exchanges: [Exchange]) -> List<Exchange> {
  claim every it in result { exchanges.has(it) }
  claim are_apart(result)
  claim if are_apart(exchanges) { result == exchanges }

  var kept = List<Exchange>()
  for exchange in exchanges {
    if kept.last() is some(last)
        and (exchange.span.from < last.span.to or exchange.span.to == last.span.from) {
      continue
    }

    kept.push(exchange)
  }

  kept
}

spec fn are_apart(exchanges: [Exchange]) -> Bool {
  every at in 1..exchanges.size {
    exchanges[at - 1].span.to <= exchanges[at].span.from
      and exchanges[at - 1].span.from < exchanges[at].span.to
  }
}

fn cut_pieces(letters: [Letter], exchanges: [Exchange]) -> List<Piece> {
  // The word is only ever cut between letters, and only where an exchange says.
  claim result.flat_map(piece => piece.letters) == letters
  claim every piece in result {
    if piece.exchange is some(exchange) {
      exchanges.has(exchange)
        and exchange.span.to <= letters.size
        and piece.letters == letters[exchange.span.from..exchange.span.to]
    }
  }

  claim every script: Script {
    result.flat_map(it => it.spelled(script)) == exchanged(letters, exchanges, script)
  }

  var pieces = List<Piece>(), at: Size = 0
  for done, exchange in exchanges {
    invariant at <= letters.size and at == if done == 0 { 0 } else { exchanges[done - 1].span.to }
    invariant every script: Script {
      pieces.flat_map(it => it.spelled(script))
        == exchanged(letters[..at], exchanges[..done], script)
    }

    pieces.push(Piece { letters: letters[at..exchange.span.from] })
    pieces.push(Piece { letters: letters[exchange.span.from..exchange.span.to], exchange })
    prove every script: Script {
      exchanged(letters[..exchange.span.from], exchanges[..done], script)
        == exchanged(letters[..at], exchanges[..done], script)
          + spelled(letters[at..exchange.span.from], script)
    }

    at = exchange.span.to
  }

  pieces.push(Piece { letters: letters[at..] })
  prove every script: Script {
    exchanged(letters, exchanges, script)
      == exchanged(letters[..at], exchanges, script) + spelled(letters[at..], script)
  }

  pieces
}

fn in_capitals(text: Str) -> Text {
  claim is_recased(result, text)

  chars = text.char_list()
  var cased = ""
  for done, char in chars {
    invariant utf8_chars(cased) == chars[..done].map(it => Int(unicode.upper_char(it)))

    cased.push_char(unicode.upper_char(char))
  }

  cased
}

fn with_capital(text: Str, has_capital: Bool) -> Text {
  claim is_recased(result, text)

  first = text.chars.first() else return ""
  var cased = ""
  cased.push_char(if has_capital { unicode.upper_char(first) } else { unicode.lower_char(first) })
  rest = text[first.utf8_size()..]
  cased + rest
}

// Whether `text` is the word with just these exchanges made, capitals aside.
pub spec fn is_respelling(text: Str, word: Token, exchanges: [Exchange], apostrophe: Str) -> Bool {
  any joined: Text {
    is_recased(joined, exchanged(word.letters, exchanges, :written(apostrophe)))
      and (is_recased(text, joined) or text == unicode.upper(joined))
  }
}

// A word can be spelled out by its keys, or as it's written, with an apostrophe for new letters.
pub spec type Script = keys | written([u8])

// Spells out the letters, with each exchange's form in place of those that it replaces.
pub spec fn exchanged(letters: [Letter], exchanges: [Exchange], script: Script) -> [u8] {
  decreases exchanges.size

  last = exchanges.last() else return spelled(letters, script)
  exchanged(letters[..min(last.span.from, letters.size)], exchanges[..exchanges.size - 1], script)
    + last.spelled(script)
    + spelled(letters[min(last.span.to, letters.size)..], script)
}

spec fn spelled(letters: [Letter], script: Script) -> [u8] {
  if script is :keys {
    letters.flat_map(it => it.key.bytes)
  } else {
    letters.flat_map(it => it.written.bytes)
  }
}

spec fn Exchange.spelled(self, script: Script) -> [u8] {
  if script is :written(apostrophe) { @form.bytes.replace("'", apostrophe) } else { @form.bytes }
}

spec fn Piece.spelled(self, script: Script) -> [u8] {
  if @exchange is some(exchange) { exchange.spelled(script) } else { spelled(@letters, script) }
}

// Whether each character is the one that it was, or that one's capital or small form.
spec fn is_recased(text: [u8], original: [u8]) -> Bool {
  (now, was) = (utf8_chars(text), utf8_chars(original))
  now.size == was.size and every at, char in was {
    now[at] == char or any it: Char {
      Int(it) == char
        and (now[at] == Int(unicode.upper_char(it)) or now[at] == Int(unicode.lower_char(it)))
    }
  }
}

proof fn keeps_the_rest(letters: [Letter], rest: [Letter], exchanges: [Exchange], script: Script) {
  require if exchanges.last() is some(last) { last.span.to <= letters.size }
  claim exchanged(letters + rest, exchanges, script)
    == exchanged(letters, exchanges, script) + spelled(rest, script)

  if exchanges.last() is some(last) {
    prove (letters + rest)[last.span.to..] == letters[last.span.to..] + rest
  }
}
