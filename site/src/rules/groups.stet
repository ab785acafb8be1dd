// Splits a text into letters, where a group that the teachers have declared counts as one.
import ./joining { joins_bytes }
import ./letters { Letter, characters, key_of }
import ./quotes { closing_marks }
import ./spans { Span }

pub fn split_letters(text: Str, groups: [Text]) -> List<Letter> {
  claim result.flat_map(letter => letter.written.bytes) == text

  written = characters(text)
  keys = written.map(character => key_of(character))
  closing = closing_marks(written, keys, groups)
  spans = letter_spans(keys, groups.map(group => characters(key_of(group))), closing)
  var letters = List<Letter>()
  for done, span in spans {
    invariant letters.flat_map(letter => letter.written.bytes)
      == written[..if done == 0 { 0 } else { spans[done - 1].to }].flat_map(it => it.bytes)

    parts = written[span.from..span.to]
    proof joins_bytes(parts, parts, it => it.bytes)
    letters.push(Letter {
      written: parts.join(""),
      key: keys[span.from..span.to].join(""),
      closes_quote: closing.has(span.from),
    })
  }

  letters
}

// Whether the characters from `at` spell the group, and none of them closes a quotation.
spec fn stands_at(keys: [Text], at: Int, group: [Text], closing: Set<Int>) -> Bool {
  0 <= at
    and at + group.size <= keys.size
    and keys[at..at + group.size] == group
    and every mark in at..at + group.size { not closing.has(mark) }
}

// Reads from the left, so with both "ch" and "hu" declared, "chu" is "ch" and then "u".
fn letter_spans(keys: [Text], groups: [List<Text>], closing: Set<Int>) -> List<Span> {
  // The letters cover the text, in order, with no hole and no overlap.
  claim if result.is_empty() {
    keys.is_empty()
  } else {
    result[0].from == 0 and result[result.size - 1].to == keys.size
  }

  claim every span in result { span.from < span.to }
  claim every i in 1..result.size { result[i - 1].to == result[i].from }

  // No letter stops partway through a group that begins where it does.
  claim every span in result {
    every group in groups {
      if stands_at(keys, span.from, group, closing) { span.from + group.size <= span.to }
    }
  }

  // Characters are joined only where they spell a group.
  claim every span in result {
    span.to == span.from + 1 or any group in groups {
      stands_at(keys, span.from, group, closing) and span.to == span.from + group.size
    }
  }

  var spans = List<Span>(), from: Size = 0
  while from < keys.size {
    to = from + letter_size(keys, from, groups, closing)
    spans.push(Span { from, to })
    from = to
  }

  spans
}

fn letter_size(keys: [Text], at: Size, groups: [List<Text>], closing: Set<Int>) -> Size {
  claim result == 1
    or any group in groups { stands_at(keys, at, group, closing) and result == group.size }

  var size: Size = 1
  for group in groups {
    if size < group.size <= keys.size - at
        and keys[at..at + group.size] == group
        and every mark in at..at + group.size { not closing.has(mark) } {
      size = group.size
    }
  }

  size
}
