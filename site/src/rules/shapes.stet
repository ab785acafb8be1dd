// Gives every apostrophe in a word one shape. It's put on last, so no question of spelling is
// handed the shape, or can depend on it.
import json { Json }
import unicode
import ./letters { is_apostrophe }

pub table Shape | mark: Char? {
  as_pasted     | none
  straight      | '\''
  curly         | '’'
}

pub Shape is Json

// `spelling` is words or letters with no punctuation, where such a mark could be a quotation's.
// With `keeps_last`, a mark that ends it is left as it is.
pub fn Shape.write(self, spelling: Str, keeps_last: Bool = false) -> Text {
  claim if self == :as_pasted { result == spelling }
  claim if self == :straight and not keeps_last { has_only_mark(result, '\'') }
  claim if self == :curly and not keeps_last { has_only_mark(result, '’') }
  claim differs_only_in_shape(result, spelling)

  mark = @mark else return spelling
  chars = spelling.char_list()
  kept = chars.find_last_where(char => keeps_last and not unicode.is_default_ignorable(char))
  var written = ""
  for at, char in chars {
    invariant utf8_chars(written).size == at and every done, point in utf8_chars(written) {
      point == Int(if is_apostrophe(chars[done]) and kept != done { mark } else { chars[done] })
    }

    written.push_char(if is_apostrophe(char) and kept != at { mark } else { char })
  }

  written
}

// Whether each character is the one that it was, or else an apostrophe in place of another.
pub spec fn differs_only_in_shape(text: [u8], original: [u8]) -> Bool {
  (now, was) = (utf8_chars(text), utf8_chars(original))
  now.size == was.size and every at, point in was {
    now[at] == point or (is_apostrophe_point(point) and is_apostrophe_point(now[at]))
  }
}

spec fn has_only_mark(text: [u8], mark: Char) -> Bool {
  every point in utf8_chars(text) { point == Int(mark) or not is_apostrophe_point(point) }
}

spec fn is_apostrophe_point(point: Int) -> Bool {
  any char: Char { Int(char) == point and is_apostrophe(char) }
}
