// The two versions are A and B. Neither is the original, and neither is the correction.
import json { Json }

pub table Side | letter: Str {
  a            | "A"
  b            | "B"
}

pub Side is Json

pub fn Side.other(self) -> Side {
  if self == :a { :b } else { :a }
}

pub data Both<T> { a: T, b: T }
pub Both<T: Json> is Json

pub fn Both.get(self, side: Side) -> edit T {
  if side == :a { @a } else { @b }
}

pub fn Both.map<T, U>(self, convert: fn(T) -> U) -> Both<U> {
  Both { a: convert(@a), b: convert(@b) }
}

// How each version spells something, as keys: "u" and "o" for a pattern, or "irqi" and "wawa" for a
// word difference. Choices are saved under these, so they outlast an edit to the texts.
pub type Forms = Both<Text>

// Two spellings in the shared text belong to no version, so either may have either form.
pub fn either_way(exchanges: [Forms]) -> List<Forms> {
  exchanges + exchanges.map(it => Forms { a: it.b, b: it.a })
}
