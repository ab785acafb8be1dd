// Splits a text into words and the gaps between them.
import unicode
import ./joining { joins_groups }
import ./letters { Letter, apostrophes, key_text, split_letters, written_text }

pub type Token {
  pub readonly letters: List<Letter>,
  pub readonly is_word: Bool,
  pub readonly text: Text,
  pub readonly key: Text,
}
  claim @text == @letters.flat_map(letter => letter.written.bytes)
  claim @key == @letters.flat_map(letter => letter.key.bytes)

pub fn split_tokens(text: Str, groups: [Text]) -> List<Token> {
  claim result.flat_map(token => token.text.bytes) == text

  tokens = group_letters(split_letters(text, groups))
  proof joins_groups(tokens, it => it.text.bytes, it => it.letters, it => it.written.bytes)
  tokens
}

fn group_letters(letters: [Letter]) -> List<Token> {
  claim result.flat_map(token => token.letters) == letters

  in_word = List.filled_by(letters.size, at => is_in_word(letters, at))
  var tokens = List<Token>(), from = 0
  for last in 0..letters.size {
    invariant 0 <= from <= last and tokens.flat_map(token => token.letters) == letters[..from]
    invariant last < letters.size or from == last

    to = last + 1
    if to < letters.size and in_word[to] == in_word[from] { continue }
    run = letters[from..to]
    tokens.push(Token {
      letters: run,
      is_word: in_word[from],
      text: written_text(run),
      key: key_text(run),
    })

    from = to
  }

  tokens
}

pub fn text_of(tokens: [Token]) -> Text { tokens.map(token => token.text).join("") }

// Returns just the words, with a space between each two.
pub fn phrase_of(tokens: [Token]) -> Text {
  tokens.filter(token => token.is_word).map(word => word.text).join(" ")
}

// Returns the first apostrophe that's in a word, in the shape that it was typed.
pub fn apostrophe_in(tokens: [Token]) -> Text? {
  word = try tokens.first_where(token => token.is_word and token.key.contains("'"))
  apostrophes.first_where(apostrophe => word.text.contains(apostrophe))
}

// An apostrophe that no group has taken is part of a word only between two letters, since
// elsewhere it's a quotation mark.
fn is_in_word(letters: [Letter], at: Int) -> Bool {
  if letters[at].key != "'" { return is_alphanumeric(letters[at]) }
  0 < at < letters.size - 1
    and is_alphanumeric(letters[at - 1])
    and is_alphanumeric(letters[at + 1])
}

fn is_alphanumeric(letter: Letter) -> Bool {
  for char in letter.key.chars { return unicode.is_word_char(char) }
  false
}
