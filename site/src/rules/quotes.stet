// Tells single quotation marks from apostrophes. That's in doubt only at the end of a word such as
// "atuq’", where the mark may close a quotation or end the group q'.
//
// There are two guesses, since a mistake costs something different in each:
// - `closing_marks` decides which letters a word has. A mistake either way spoils the word, so it
//   takes the likelier reading.
// - `may_end_quote` decides whether a mark that was left to its group takes the apostrophes' shape.
//   Missing an apostrophe does little harm, and reshaping a quotation mark changes the punctuation,
//   so it spares every mark that's in doubt.
//
// So in "‘Rumi t’uq’ nin’", the word "t’uq’" keeps its group, but its last mark keeps its shape.
import unicode
import ./letters { Letter, is_word_character }
import ./spans { Span }

// What a mark can be, going by the characters around it.
type Role = opening | closing | closing_or_group | apostrophe

// Returns the marks that close a quotation, of those that a group would otherwise take. Each open
// quotation is closed by the first mark that could close it. But if a mark that no group could take
// is then left over before the next quotation opens, that one closed it after all.
pub fn closing_marks(written: [Text], keys: [Text], groups: [Text]) -> Set<Int> {
  // A mark with a letter after it is never taken from its group.
  claim every at in result { has_no_letter_after(keys, at) }

  var closing = List<Int>(), in_doubt = List<Int>(), open_quotations = 0
  for at, key in keys {
    invariant every mark in closing + in_doubt { has_no_letter_after(keys, mark) }

    if key != "'" { continue }
    match role_of(written[at], keys, at, groups) {
      :opening => {
        open_quotations += 1
        closing.extend(in_doubt)
        in_doubt.clear()
      }
      :closing_or_group if open_quotations > 0 => {
        open_quotations -= 1
        in_doubt.push(at)
      }
      :closing if open_quotations > 0 => open_quotations -= 1

      // This one is left over, so the last mark that was in doubt goes back to its group.
      :closing => _ = in_doubt.pop()
      :closing_or_group | :apostrophe => {}
    }
  }

  Set.of(closing + in_doubt)
}

// Whether this is a mark that ends a word, or stands apart from any.
spec fn has_no_letter_after(keys: [Text], mark: Int) -> Bool {
  0 <= mark < keys.size and keys[mark] == "'" and not is_word_character(keys, mark + 1)
}

fn role_of(mark: Str, keys: [Text], at: Int, groups: [Text]) -> Role {
  if opens_quote(mark, keys, at) { return :opening }
  if is_word_character(keys, at + 1) { return :apostrophe }
  word = word_up_to(keys, at)

  // A lesson may name the letter q' by itself.
  if groups.has(word) { return :apostrophe }
  if groups.any(group => word.ends_with(group)) { :closing_or_group } else { :closing }
}

fn opens_quote(mark: Str, keys: [Text], at: Int) -> Bool {
  if is_word_character(keys, at - 1) { return false }
  next = keys.get(at + 1) else return false
  mark.starts_with("‘")
    or is_word_character(keys, at + 1)
    or next is "¿" | "¡"
    or not (unicode.trim(next).is_empty() or follows_phrase(keys, at))
}

// Straight marks don't show which way they face, so this looks at what comes before them all.
fn follows_phrase(keys: [Text], at: Int) -> Bool {
  before = keys[..at].find_last_where(key => key is not ("'" | "\"")) else return false
  is_word_character(keys, before)
    or keys[before] is "," | "." | ";" | "!" | "?" | "…" | ")" | "]" | "”" | "»"
}

// Returns the mark, with the letters that come straight before it.
fn word_up_to(keys: [Text], mark: Int) -> Text {
  var from = mark
  while is_word_character(keys, from - 1) { from -= 1 }
  keys[from..mark + 1].join("")
}

// Whether a word's last mark may close a quotation, though it's read as a group's. That's so
// anywhere after the text's `first_quote_mark`, unless the word is just that group.
pub fn may_end_quote(word: Span, letters: [Letter], first_quote: Int) -> Bool {
  first_quote < word.from and word.size() > 1 and letters[word.to - 1].key.ends_with("'")
}

// Returns the first mark that's in no word without any guess, or else the end of the text.
pub fn first_quote_mark(letters: [Letter], in_word: [Bool]) -> Int {
  for at, letter in letters {
    if letter.key == "'" and not in_word[at] and not letter.closes_quote { return at }
  }

  letters.size
}
