// Splits a text into letters, where a group that the teachers have declared counts as one.
import unicode
import ./joining { joins_bytes }
import ./spans { Span }

// `key` is what letters are compared by. It ignores capitals and the shape of an apostrophe.
pub data Letter { written: Text, key: Text }

pub const apostrophes: List<Text> = [
  "'",
  "’",
  "‘",
  "‛",
  "´",
  "`",
  "′",
  "\u{2035}",
  "ʼ",
  "ʻ",
  "ʽ",
  "ʹ",
  "ˈ",
  "ˊ",
  "ꞌ",
  "＇",
]

// `key_of` turns these four into one of those: a capital saltillo, and three Greek marks.
const apostrophe_chars: List<Char> =
  (apostrophes.join("") + "\u{a78b}\u{374}\u{1fef}\u{1ffd}").char_list()

pub fn is_apostrophe(char: Char) -> Bool { apostrophe_chars.has(char) }

pub const usual_groups: List<Text> = [
  "ch", "chh", "ch'", "kh", "k'", "ll", "ph", "p'", "qh", "q'", "sh", "th", "t'",
]

pub fn key_of(written: Str) -> Text {
  var key = ""
  for char in unicode.nfc(unicode.lower(written)).chars {
    if not unicode.is_default_ignorable(char) { key.push_char(char) }
  }

  // A word's key has to be that of its letters, and only this one is lowered by where it stands.
  if key.contains("ς") { key = key.replace("ς", "σ") }
  if key.bytes.all(byte => byte is 'a'..='z') { return key }
  for apostrophe in apostrophes {
    if key.contains(apostrophe) { key = key.replace(apostrophe, "'") }
  }

  key
}

pub fn written_text(letters: [Letter]) -> Text {
  claim result == letters.flat_map(letter => letter.written.bytes)

  proof joins_bytes(letters.map(letter => letter.written), letters, letter => letter.written.bytes)
  letters.map(letter => letter.written).join("")
}

pub fn key_text(letters: [Letter]) -> Text {
  claim result == letters.flat_map(letter => letter.key.bytes)

  proof joins_bytes(letters.map(letter => letter.key), letters, letter => letter.key.bytes)
  letters.map(letter => letter.key).join("")
}

// A group is a letter followed by at least one more letter or apostrophe.
pub fn is_group(key: Str) -> Bool {
  parts = characters(key)
  parts.size >= 2 and is_alphabetic(parts[0]) and parts.all(it => it == "'" or is_alphabetic(it))
}

// Whether this could be the key of a word, or of a part of one, whichever groups are declared.
pub fn is_spelling(key: Str) -> Bool {
  parts = characters(key)
  parts.size >= 1
    and key == unicode.lower(key)
    and every at, part in parts { part == "'" or is_word_character(parts, at) }
}

pub fn is_alphabetic(key: Str) -> Bool {
  for char in key.chars { return unicode.is_letter(char) }
  false
}

pub fn is_capitalized(written: Str) -> Bool {
  for char in written.chars { return unicode.is_upper(char) }
  false
}

pub fn split_letters(text: Str, groups: [Text]) -> List<Letter> {
  claim result.flat_map(letter => letter.written.bytes) == text

  written = characters(text)
  keys = with_quotes_closed(written, written.map(character => key_of(character)), groups)
  spans = letter_spans(keys, groups.map(group => characters(key_of(group))))
  var letters = List<Letter>()
  for done, span in spans {
    invariant letters.flat_map(letter => letter.written.bytes)
      == written[..if done == 0 { 0 } else { spans[done - 1].to }].flat_map(it => it.bytes)

    parts = written[span.from..span.to]
    proof joins_bytes(parts, parts, it => it.bytes)
    letters.push(Letter { written: parts.join(""), key: keys[span.from..span.to].join("") })
  }

  letters
}

// A character that can't be seen, such as a soft hyphen, goes with the one before it.
fn characters(text: Str) -> List<Text> {
  claim result.flat_map(character => character.bytes) == text

  var found = List<Text>(), rest = text
  while not rest.is_empty() {
    invariant found.flat_map(it => it.bytes) + rest.bytes == text

    var size = unicode.first_graphemes(rest, 1).size
    while rest[size..].chars.first() is some(char) and unicode.is_default_ignorable(char) {
      size += unicode.first_graphemes(rest[size..], 1).size
    }

    found.push(rest[..size])
    rest = rest[size..]
  }

  found
}

// The mark that closes ‘atuq’ is punctuation, so it gets a key that no group has.
fn with_quotes_closed(written: [Text], keys: [Text], groups: [Text]) -> List<Text> {
  claim result.size == keys.size
  claim every at, key in keys { result[at] == key or may_close_quote(keys, at) }

  closing = closing_quotes(written, keys, groups)
  List.filled_by(keys.size, at => if closing.has(at) { Text("\"") } else { keys[at] })
}

// Returns the closing marks that a group would otherwise take. Each open quotation is closed by the
// first mark that could, unless one that's no group's is left over before the next quotation.
fn closing_quotes(written: [Text], keys: [Text], groups: [Text]) -> Set<Int> {
  claim every at in result { may_close_quote(keys, at) }

  var closing = List<Int>(), open = 0, settled = 0
  for at, key in keys {
    if key != "'" { continue }
    if opens_quote(written[at], keys, at) {
      (open, settled) = (open + 1, closing.size)
      continue
    }

    if not may_close_quote(keys, at) { continue }
    word = word_up_to(keys, at)

    // A lesson may name the letter q' by itself.
    if groups.has(word) { continue }
    ends_group = groups.any(group => word.ends_with(group))
    if open > 0 {
      open -= 1
      if ends_group { closing.push(at) }
    } else if not ends_group and closing.size > settled {
      closing.truncate(closing.size - 1)
    }
  }

  Set.of(closing)
}

fn opens_quote(mark: Str, keys: [Text], at: Int) -> Bool {
  if is_word_character(keys, at - 1) { return false }
  next = keys.get(at + 1) else return false
  mark.starts_with("‘")
    or is_word_character(keys, at + 1)
    or next is "¿" | "¡"
    or not (unicode.trim(next).is_empty() or follows_phrase(keys, at))
}

// Straight marks don't show which way they face, so this looks at what comes before them all.
fn follows_phrase(keys: [Text], at: Int) -> Bool {
  before = keys[..at].find_last_where(key => key is not ("'" | "\"")) else return false
  is_word_character(keys, before)
    or keys[before] is "," | "." | ";" | "!" | "?" | "…" | ")" | "]" | "”" | "»"
}

fn may_close_quote(keys: [Text], at: Int) -> Bool {
  0 <= at < keys.size and keys[at] == "'" and not is_word_character(keys, at + 1)
}

// Returns the mark, with the letters that come straight before it.
fn word_up_to(keys: [Text], mark: Int) -> Text {
  var from = mark
  while is_word_character(keys, from - 1) { from -= 1 }
  keys[from..mark + 1].join("")
}

fn is_word_character(keys: [Text], at: Int) -> Bool {
  keys.get(at) is some(key) and key.chars.first() is some(char) and unicode.is_word_char(char)
}

spec fn stands_at(keys: [Text], at: Int, group: [Text]) -> Bool {
  0 <= at and at + group.size <= keys.size and keys[at..at + group.size] == group
}

// Reads from the left, so with both "ch" and "hu" declared, "chu" is "ch" and then "u".
fn letter_spans(keys: [Text], groups: [List<Text>]) -> List<Span> {
  // The letters cover the text, in order, with no hole and no overlap.
  claim if result.is_empty() {
    keys.is_empty()
  } else {
    result[0].from == 0 and result[result.size - 1].to == keys.size
  }

  claim every span in result { span.from < span.to }
  claim every i in 1..result.size { result[i - 1].to == result[i].from }

  // No letter stops partway through a group that begins where it does.
  claim every span in result {
    every group in groups {
      if stands_at(keys, span.from, group) { span.from + group.size <= span.to }
    }
  }

  // Characters are joined only where they spell a group.
  claim every span in result {
    span.to == span.from + 1 or any group in groups {
      stands_at(keys, span.from, group) and span.to == span.from + group.size
    }
  }

  var spans = List<Span>(), from: Size = 0
  while from < keys.size {
    to = from + letter_size(keys, from, groups)
    spans.push(Span { from, to })
    from = to
  }

  spans
}

fn letter_size(keys: [Text], at: Size, groups: [List<Text>]) -> Size {
  var size: Size = 1
  for group in groups {
    if size < group.size <= keys.size - at and keys[at..at + group.size] == group {
      size = group.size
    }
  }

  size
}
