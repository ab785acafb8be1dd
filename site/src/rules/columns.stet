// Aligns two spellings of a word, letter by letter.
import ./alignment { Step, advance, cheapest_steps, cut_both }
import ./letters { Letter, key_text }
import ./sides { Both, Forms, Side }

// A column has one letter that the versions share, or else the letters that stand for each other,
// such as "w" and "hu". One of its sides may be empty.
pub type Column = Both<List<Letter>>

// Two skips cost more than exchanging two consonants, and less than a vowel for a consonant.
pub const skip_cost = 10

pub fn forms_of(column: Column) -> Forms { column.map(letters => key_text(letters)) }

// Returns each column's keys, which is all that a search for sites needs.
pub fn spelling_of(columns: [Column]) -> List<Forms> {
  claim result.size == columns.size
  claim every side: Side { row_of(result, side) == key_row(columns, side) }

  columns.map(forms_of)
}

// What one version has in each column.
pub spec fn row_of(columns: [Forms], side: Side) -> [[u8]] { columns.map(it => it.get(side).bytes) }

pub spec fn key_row(columns: [Column], side: Side) -> [[u8]] {
  columns.map(column => column.get(side).flat_map(letter => letter.key.bytes))
}

pub fn differs(column: Column) -> Bool { key_text(column.a) != key_text(column.b) }

pub fn align_letters(a: [Letter], b: [Letter]) -> List<Column> {
  // Every letter is in just one column, whole.
  claim result.flat_map(column => column.a) == a
  claim result.flat_map(column => column.b) == b

  // Ties are broken by the words' alphabetical order, so it doesn't matter which is version A.
  cuts = if key_text(a) <= key_text(b) {
    column_ends(a, b)
  } else {
    column_ends(b, a).map(end => Both { a: end.b, b: end.a })
  }

  cut_both(a, b, cuts)
}

// Aligns two spellings so that they differ only by `known` exchanges, if that can be done. The
// cheapest alignment may not show it, as with "qq" and "cccc".
pub fn align_by_patterns(a: [Letter], b: [Letter], known: [Forms]) -> List<Column> {
  claim result.flat_map(column => column.a) == a
  claim result.flat_map(column => column.b) == b

  cheapest = align_letters(a, b)
  if known.is_empty() or differ_only_by(cheapest, known) { return cheapest }
  cut_both(a, b, cuts_by_patterns(sounds_of(a), sounds_of(b), known) else return cheapest)
}

pub fn differ_only_by(columns: [Column], known: [Forms]) -> Bool {
  columns.map(forms_of).all(it => it.a == it.b or known.has(it))
}

// Whether some way of aligning two words has them differ only by `known` exchanges.
pub fn is_accounted_for(a: [Sound], b: [Sound], known: [Forms]) -> Bool {
  cuts_by_patterns(a, b, known) is not none
}

// The end of a column, and the version that has no letter in it, if there's one.
data Cut { at: Both<Int>, lacking: Side? = none }

// Reads both words from the left, a shared letter or an exchange at a time. It finds the fewest
// columns, so that no run of them is one exchange too, which would have two choices settle it.
fn cuts_by_patterns(a: [Sound], b: [Sound], known: [Forms]) -> List<Both<Int>>? {
  if known.is_empty() { return none }
  start = Cut { at: Both { a: 0, b: 0 } }
  var reached_from = Map<Cut, Cut>(), cut = start, done = 0
  while cut.at.a < a.size or cut.at.b < b.size {
    for next in next_cuts(a, b, cut, known) { _ = reached_from.get_or_insert(next, cut) }
    if done == reached_from.size { return none }
    cut = reached_from.key_at(done)
    done += 1
  }

  var cuts = List<Both<Int>>()
  while cut != start {
    cuts.push(cut.at)
    cut = reached_from[cut]
  }

  cuts.reversed()
}

fn next_cuts(a: [Sound], b: [Sound], cut: Cut, known: [Forms]) -> List<Cut> {
  at = cut.at
  var next = List<Cut>()
  if at.a < a.size and at.b < b.size and a[at.a].key == b[at.b].key {
    next.push(Cut { at: advance(at, :both) })
  }

  for forms in known {
    end = Both {
      a: end_of(forms.a, a, at.a) else continue,
      b: end_of(forms.b, b, at.b) else continue,
    }

    lacking = Side.all.first_where(side => forms.get(side).is_empty())

    // Respelling adds letters at a place only once.
    if lacking is none or lacking != cut.lacking { next.push(Cut { at: end, lacking }) }
  }

  next
}

// Returns where the form ends, if whole letters spell it, starting at `from`.
fn end_of(form: Str, sounds: [Sound], from: Int) -> Int? {
  var rest = form, at = from
  while not rest.is_empty() {
    rest = try rest.strip_prefix((try sounds.get(at)).key)
    at += 1
  }

  at
}

// Letters of one family often stand for each other, in one way of writing Quechua or another. This
// only guides the alignment. Patterns come from the texts alone.
type Family =
  | open_vowel
  | front_vowel
  | back_vowel
  | y
  | w
  | velar
  | breath
  | labial
  | sibilant
  | other

table family(key: Str) -> Family {
  "a" or "á" or "ä"                            => :open_vowel
  "i" or "e" or "í" or "é" or "ï" or "ë"       => :front_vowel
  "u" or "o" or "ú" or "ó" or "ü" or "ö"       => :back_vowel
  "y" or "ll"                                  => :y
  "w" or "hu"                                  => :w
  "k" or "kh" or "k'" or "q" or "qh" or "q'" or "c" or "cc" or "qu" or "g" => :velar
  "h" or "j" or "x"                            => :breath
  "p" or "ph" or "p'" or "f" or "b" or "v"     => :labial
  "s" or "sh" or "z" or "ch" or "chh" or "ch'" => :sibilant
  else                                         => :other
}

// A letter with its family, which is looked up once and compared many times.
pub type Sound { key: Text, family: Family }

pub fn sounds_of(letters: [Letter]) -> List<Sound> {
  letters.map(letter => Sound { key: letter.key, family: family(letter.key) })
}

// A rough shape of a word, which most of its spellings share.
pub fn outline(sounds: [Sound]) -> List<Int> { sounds.map(sound => Int(sound.family)) }

fn Sound.is_vowel(self) -> Bool { @family is :open_vowel | :front_vowel | :back_vowel }

fn exchange_cost(a: Sound, b: Sound) -> Int {
  if a.family == b.family {
    return if a.key == b.key { 0 } else if a.family == :other { 12 } else { 3 }
  }

  match (a.family, b.family) {
    (:front_vowel, :y) | (:y, :front_vowel) | (:back_vowel, :w) | (:w, :back_vowel) => 4
    else => if a.is_vowel() == b.is_vowel() { 12 } else { 21 }
  }
}

// What the cheapest alignment of two words costs. This keeps one row of the search and no steps,
// since it's asked of a great many pairs.
pub fn distance(a: [Sound], b: [Sound]) -> Int {
  var row = List.filled_by(b.size + 1, j => j * skip_cost)
  for i, sound in a {
    var diagonal = replace(edit row[0], (i + 1) * skip_cost)
    for j, other in b {
      cost = min(diagonal + exchange_cost(sound, other), min(row[j], row[j + 1]) + skip_cost)
      diagonal = replace(edit row[j + 1], cost)
    }
  }

  row[b.size]
}

type Move = same | vowels_exchanged | exchanged | skipped

// A letter that has no partner joins an exchange beside it, so that "hu" stands for "w". It doesn't
// join two vowels, or "qu" and "cco" would hide the exchange of "u" and "o".
fn column_ends(a_letters: [Letter], b_letters: [Letter]) -> List<Both<Int>> {
  (a, b) = (sounds_of(a_letters), sounds_of(b_letters))
  var ends = List<Both<Int>>(), at = Both<Int> { a: 0, b: 0 }, open = Move.same
  for step in cheapest_steps(a, b, skip_cost, (x, y) => exchange_cost(x, y)) {
    move = if step == :both { move_between(a[at.a], b[at.b]) } else { Move.skipped }
    match (open, move) {
      (:skipped | :exchanged, :skipped) => {}
      (:skipped, :exchanged) => open = :exchanged
      else => {
        ends.push(at)
        open = move
      }
    }

    at = advance(at, step)
  }

  ends
}

fn move_between(a: Sound, b: Sound) -> Move {
  if a.key == b.key { return :same }
  if a.is_vowel() and b.is_vowel() { :vowels_exchanged } else { :exchanged }
}
