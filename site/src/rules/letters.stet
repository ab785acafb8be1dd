// What a letter is, and which characters count as alike.
import unicode
import ./joining { joins_bytes }

// `key` is what letters are compared by. It ignores capitals and the shape of an apostrophe.
pub data Letter {
  written: Text,
  key: Text,
  // Whether it's a mark that a group would have taken, but that's read as closing a quotation.
  closes_quote: Bool = false,
}

pub const apostrophes: List<Text> = [
  "'",
  "’",
  "‘",
  "‛",
  "´",
  "`",
  "′",
  "\u{2035}",
  "ʼ",
  "ʻ",
  "ʽ",
  "ʹ",
  "ˈ",
  "ˊ",
  "ꞌ",
  "＇",
]

// `key_of` turns these four into one of those: a capital saltillo, and three Greek marks.
const apostrophe_chars: List<Char> =
  (apostrophes.join("") + "\u{a78b}\u{374}\u{1fef}\u{1ffd}").char_list()

pub fn is_apostrophe(char: Char) -> Bool { apostrophe_chars.has(char) }

pub const usual_groups: List<Text> = [
  "ch", "chh", "ch'", "kh", "k'", "ll", "ph", "p'", "qh", "q'", "sh", "th", "t'",
]

pub fn key_of(written: Str) -> Text {
  var key = ""
  for char in unicode.nfc(unicode.lower(written)).chars {
    if not unicode.is_default_ignorable(char) { key.push_char(char) }
  }

  // A word's key has to be that of its letters, and only this one is lowered by where it stands.
  if key.contains("ς") { key = key.replace("ς", "σ") }
  if key.bytes.all(byte => byte is 'a'..='z') { return key }
  for apostrophe in apostrophes {
    if key.contains(apostrophe) { key = key.replace(apostrophe, "'") }
  }

  key
}

pub fn written_text(letters: [Letter]) -> Text {
  claim result == letters.flat_map(letter => letter.written.bytes)

  proof joins_bytes(letters.map(letter => letter.written), letters, letter => letter.written.bytes)
  letters.map(letter => letter.written).join("")
}

pub fn key_text(letters: [Letter]) -> Text {
  claim result == letters.flat_map(letter => letter.key.bytes)

  proof joins_bytes(letters.map(letter => letter.key), letters, letter => letter.key.bytes)
  letters.map(letter => letter.key).join("")
}

// A group is a letter followed by at least one more letter or apostrophe.
pub fn is_group(key: Str) -> Bool {
  parts = characters(key)
  parts.size >= 2 and is_alphabetic(parts[0]) and parts.all(it => it == "'" or is_alphabetic(it))
}

// Whether this could be the key of a word, or of a part of one, whichever groups are declared.
pub fn is_spelling(key: Str) -> Bool {
  parts = characters(key)
  parts.size >= 1
    and key == unicode.lower(key)
    and every at, part in parts { part == "'" or is_word_character(parts, at) }
}

pub fn is_alphabetic(key: Str) -> Bool {
  for char in key.chars { return unicode.is_letter(char) }
  false
}

pub fn is_capitalized(written: Str) -> Bool {
  for char in written.chars { return unicode.is_upper(char) }
  false
}

// A character that can't be seen, such as a soft hyphen, goes with the one before it.
pub fn characters(text: Str) -> List<Text> {
  claim result.flat_map(character => character.bytes) == text

  var found = List<Text>(), rest = text
  while not rest.is_empty() {
    invariant found.flat_map(it => it.bytes) + rest.bytes == text

    var size = unicode.first_graphemes(rest, 1).size
    while rest[size..].chars.first() is some(char) and unicode.is_default_ignorable(char) {
      size += unicode.first_graphemes(rest[size..], 1).size
    }

    found.push(rest[..size])
    rest = rest[size..]
  }

  found
}

pub fn is_word_character(keys: [Text], at: Int) -> Bool {
  keys.get(at) is some(key) and key.chars.first() is some(char) and unicode.is_word_char(char)
}
