// Splits a text into words and the gaps between them.
import unicode
import ./letters { Letter, apostrophes, key_text, split_letters, written_text }

pub data Token { letters: List<Letter>, is_word: Bool, text: Text, key: Text }

pub fn split_tokens(text: Str, groups: [Text]) -> List<Token> {
  letters = split_letters(text, groups)
  in_word = List.filled_by(letters.size, at => is_in_word(letters, at))
  var tokens = List<Token>(), from = 0
  for to in 1..=letters.size {
    if to < letters.size and in_word[to] == in_word[from] { continue }
    run = letters[from..to]
    tokens.push(Token {
      letters: run,
      is_word: in_word[from],
      text: written_text(run),
      key: key_text(run),
    })

    from = to
  }

  tokens
}

pub fn text_of(tokens: [Token]) -> Text { tokens.map(token => token.text).join("") }

// Returns just the words, with a space between each two.
pub fn phrase_of(tokens: [Token]) -> Text {
  tokens.filter(token => token.is_word).map(word => word.text).join(" ")
}

// Returns the first apostrophe that's in a word, in the shape that it was typed.
pub fn apostrophe_in(tokens: [Token]) -> Text? {
  word = try tokens.first_where(token => token.is_word and token.key.contains("'"))
  apostrophes.first_where(apostrophe => word.text.contains(apostrophe))
}

// An apostrophe that no group has taken is part of a word only between two letters, since
// elsewhere it's a quotation mark.
fn is_in_word(letters: [Letter], at: Int) -> Bool {
  if letters[at].key != "'" { return is_alphanumeric(letters[at]) }
  0 < at < letters.size - 1
    and is_alphanumeric(letters[at - 1])
    and is_alphanumeric(letters[at + 1])
}

fn is_alphanumeric(letter: Letter) -> Bool {
  for char in letter.key.chars { return unicode.is_word_char(char) }
  false
}
