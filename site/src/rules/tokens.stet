// Splits a text into words and the gaps between them.
import unicode
import ./groups { split_letters }
import ./joining { joins_groups }
import ./letters { Letter, apostrophes, is_alphabetic, key_text, written_text }
import ./quotes { first_quote_mark, may_end_quote }
import ./spans { Span }

// This is far longer than any real word, and keeps a pasted blob from stalling the page.
pub const longest_word = 80

pub type Token {
  pub readonly letters: List<Letter>,
  pub readonly is_word: Bool,
  pub readonly text: Text,
  pub readonly key: Text,
  // Whether it ends in a group's apostrophe that may really close a quotation.
  pub readonly may_end_quote: Bool,
}
  claim @text == @letters.flat_map(letter => letter.written.bytes)
  claim @key == @letters.flat_map(letter => letter.key.bytes)

pub fn split_tokens(text: Str, groups: [Text]) -> List<Token> {
  claim result.flat_map(token => token.text.bytes) == text
  claim result.flat_map(token => token.letters) == split_letters(text, groups)
  claim are_whole_words(result)

  tokens = group_letters(split_letters(text, groups))
  proof joins_groups(tokens, it => it.text.bytes, it => it.letters, it => it.written.bytes)
  tokens
}

// Words and gaps alternate, and one apostrophe isn't enough to part two words.
spec fn are_whole_words(tokens: [Token]) -> Bool {
  (every token in tokens { is_word_or_gap(token.letters, token.is_word) })
    and (every at in 1..tokens.size { tokens[at - 1].is_word != tokens[at].is_word })
    and (every at in 1..tokens.size - 1 { not is_lone_apostrophe(tokens[at].letters) })
}

// A word has only letters and digits, with single apostrophes between them. A gap has neither.
spec fn is_word_or_gap(letters: [Letter], is_word: Bool) -> Bool {
  letters.size > 0 and every at, letter in letters {
    if letter.key != "'" {
      is_alphanumeric(letter) == is_word
    } else if is_word {
      0 < at < letters.size - 1 and letters[at - 1].key != "'"
    }
  }
}

spec fn is_lone_apostrophe(letters: [Letter]) -> Bool {
  letters.size == 1 and letters[0].key == "'"
}

fn group_letters(letters: [Letter]) -> List<Token> {
  claim result.flat_map(token => token.letters) == letters
  claim are_whole_words(result)

  in_word = List.filled_by(letters.size, at => is_in_word(letters, at))
  first_quote = first_quote_mark(letters, in_word)
  var tokens = List<Token>(), from = 0
  for last in 0..letters.size {
    invariant 0 <= from <= last and tokens.flat_map(token => token.letters) == letters[..from]
    invariant last < letters.size or from == last
    invariant every at in from..min(last + 1, letters.size) { in_word[at] == in_word[from] }
    invariant tokens.is_empty() == (from == 0)
    invariant if 0 < from < letters.size {
      tokens[tokens.size - 1].is_word == in_word[from - 1] and in_word[from - 1] != in_word[from]
    }

    invariant every token in tokens { is_word_or_gap(token.letters, token.is_word) }
    invariant every at in 1..tokens.size {
      if is_lone_apostrophe(tokens[at].letters) { at == tokens.size - 1 and from == letters.size }
    }

    to = last + 1
    if to < letters.size and in_word[to] == in_word[from] { continue }
    run = letters[from..to]
    tokens.push(Token {
      letters: run,
      is_word: in_word[from],
      text: written_text(run),
      key: key_text(run),
      may_end_quote: may_end_quote(Span { from, to }, letters, first_quote),
    })

    from = to
  }

  tokens
}

// A number or a blob is neither evidence for a pattern nor respelled by one.
pub fn has_spelling(token: Token) -> Bool {
  token.is_word and is_alphabetic(token.key) and token.letters.size <= longest_word
}

// Returns the key of what was typed, if that's one word and nothing else.
pub fn read_word(typed: Str, groups: [Text]) -> Text? {
  [word] = split_tokens(unicode.trim(typed), groups) else return none
  if word.is_word { word.key } else { none }
}

pub fn text_of(tokens: [Token]) -> Text { tokens.map(token => token.text).join("") }

// Returns just the words, with a space between each two.
pub fn phrase_of(tokens: [Token]) -> Text {
  tokens.filter(token => token.is_word).map(word => word.text).join(" ")
}

// Returns the first apostrophe that's in a word, in the shape that it was typed.
pub fn apostrophe_in(tokens: [Token]) -> Text? {
  word = try tokens.first_where(token => token.is_word and token.key.contains("'"))
  apostrophes.first_where(apostrophe => word.text.contains(apostrophe))
}

// An apostrophe that no group has taken is part of a word only between two letters, since
// elsewhere it's a quotation mark.
fn is_in_word(letters: [Letter], at: Int) -> Bool {
  if letters[at].key != "'" { return is_alphanumeric(letters[at]) }
  0 < at < letters.size - 1
    and is_alphanumeric(letters[at - 1])
    and is_alphanumeric(letters[at + 1])
}

fn is_alphanumeric(letter: Letter) -> Bool {
  claim result == (letter.key.chars.first() is some(char) and unicode.is_word_char(char))
  claim if letter.key == "'" { not result }

  for char in letter.key.chars { return unicode.is_word_char(char) }
  false
}
