// How far apart two letters are, and two words, by the sounds that they may stand for.
import ./letters { Letter }

// Two skips cost more than exchanging two consonants, and less than a vowel for a consonant.
pub const skip_cost = 10

// Letters of one family often stand for each other, in one way of writing Quechua or another. This
// only guides the alignment. Patterns come from the texts alone.
type Family =
  | open_vowel
  | front_vowel
  | back_vowel
  | y
  | w
  | velar
  | breath
  | labial
  | sibilant
  | other

table family(key: Str) -> Family {
  "a" or "á" or "ä"                            => :open_vowel
  "i" or "e" or "í" or "é" or "ï" or "ë"       => :front_vowel
  "u" or "o" or "ú" or "ó" or "ü" or "ö"       => :back_vowel
  "y" or "ll"                                  => :y
  "w" or "hu"                                  => :w
  "k" or "kh" or "k'" or "q" or "qh" or "q'" or "c" or "cc" or "qu" or "g" => :velar
  "h" or "j" or "x"                            => :breath
  "p" or "ph" or "p'" or "f" or "b" or "v"     => :labial
  "s" or "sh" or "z" or "ch" or "chh" or "ch'" => :sibilant
  else                                         => :other
}

// A letter with its family, which is looked up once and compared many times.
pub type Sound { pub readonly key: Text, family: Family }

pub fn sounds_of(letters: [Letter]) -> List<Sound> {
  letters.map(letter => Sound { key: letter.key, family: family(letter.key) })
}

// A rough shape of a word, which most of its spellings share.
pub fn outline(sounds: [Sound]) -> List<Int> { sounds.map(sound => Int(sound.family)) }

pub fn Sound.is_vowel(self) -> Bool { @family is :open_vowel | :front_vowel | :back_vowel }

pub fn exchange_cost(a: Sound, b: Sound) -> Int {
  if a.family == b.family {
    return if a.key == b.key { 0 } else if a.family == :other { 12 } else { 3 }
  }

  match (a.family, b.family) {
    (:front_vowel, :y) | (:y, :front_vowel) | (:back_vowel, :w) | (:w, :back_vowel) => 4
    else => if a.is_vowel() == b.is_vowel() { 12 } else { 21 }
  }
}

// What the cheapest alignment of two words costs. This keeps one row of the search and no steps,
// since it's asked of a great many pairs.
pub fn distance(a: [Sound], b: [Sound]) -> Int {
  var row = List.filled_by(b.size + 1, j => j * skip_cost)
  for i, sound in a {
    var diagonal = replace(edit row[0], (i + 1) * skip_cost)
    for j, other in b {
      cost = min(diagonal + exchange_cost(sound, other), min(row[j], row[j + 1]) + skip_cost)
      diagonal = replace(edit row[j + 1], cost)
    }
  }

  row[b.size]
}
