// Aligns two spellings of a word by the exchanges that the story is known to make.
import ./alignment { advance, cut_both }
import ./columns { Column, forms_of }
import ./letter_alignment { align_letters }
import ./letters { Letter }
import ./sides { Both, Forms, Side }
import ./sounds { Sound, sounds_of }

// Aligns two spellings so that they differ only by `known` exchanges, if that can be done. The
// cheapest alignment may not show it, as with "qq" and "cccc".
pub fn align_by_patterns(a: [Letter], b: [Letter], known: [Forms]) -> List<Column> {
  claim result.flat_map(column => column.a) == a
  claim result.flat_map(column => column.b) == b

  cheapest = align_letters(a, b)
  if known.is_empty() or differ_only_by(cheapest, known) { return cheapest }
  cut_both(a, b, cuts_by_patterns(sounds_of(a), sounds_of(b), known) else return cheapest)
}

pub fn differ_only_by(columns: [Column], known: [Forms]) -> Bool {
  columns.map(forms_of).all(it => it.a == it.b or known.has(it))
}

// Whether some way of aligning two words has them differ only by `known` exchanges.
pub fn is_accounted_for(a: [Sound], b: [Sound], known: [Forms]) -> Bool {
  cuts_by_patterns(a, b, known) is not none
}

// The end of a column, and the version that has no letter in it, if there's one.
data Cut { at: Both<Int>, lacking: Side? = none }

// Reads both words from the left, a shared letter or an exchange at a time. It finds the fewest
// columns, so that no run of them is one exchange too, which would have two choices settle it.
fn cuts_by_patterns(a: [Sound], b: [Sound], known: [Forms]) -> List<Both<Int>>? {
  if known.is_empty() { return none }
  start = Cut { at: Both { a: 0, b: 0 } }
  var reached_from = Map<Cut, Cut>(), cut = start, done = 0
  while cut.at.a < a.size or cut.at.b < b.size {
    for next in next_cuts(a, b, cut, known) { _ = reached_from.get_or_insert(next, cut) }
    if done == reached_from.size { return none }
    cut = reached_from.key_at(done)
    done += 1
  }

  var cuts = List<Both<Int>>()
  while cut != start {
    cuts.push(cut.at)
    cut = reached_from[cut]
  }

  cuts.reversed()
}

fn next_cuts(a: [Sound], b: [Sound], cut: Cut, known: [Forms]) -> List<Cut> {
  at = cut.at
  var next = List<Cut>()
  if at.a < a.size and at.b < b.size and a[at.a].key == b[at.b].key {
    next.push(Cut { at: advance(at, :both) })
  }

  for forms in known {
    end = Both {
      a: end_of(forms.a, a, at.a) else continue,
      b: end_of(forms.b, b, at.b) else continue,
    }

    lacking = Side.all.first_where(side => forms.get(side).is_empty())

    // Respelling adds letters at a point only once.
    if lacking is none or lacking != cut.lacking { next.push(Cut { at: end, lacking }) }
  }

  next
}

// Returns where the form ends, if whole letters spell it, starting at `from`.
fn end_of(form: Str, sounds: [Sound], from: Int) -> Int? {
  var rest = form, at = from
  while not rest.is_empty() {
    rest = try rest.strip_prefix((try sounds.get(at)).key)
    at += 1
  }

  at
}
