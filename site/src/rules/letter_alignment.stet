// Aligns two spellings of a word by their letters alone, in the way that costs least.
import ./alignment { advance, cheapest_steps, cut_both }
import ./columns { Column }
import ./letters { Letter, key_text }
import ./sides { Both }
import ./sounds { Sound, exchange_cost, skip_cost, sounds_of }

pub fn align_letters(a: [Letter], b: [Letter]) -> List<Column> {
  // Every letter is in just one column, whole.
  claim result.flat_map(column => column.a) == a
  claim result.flat_map(column => column.b) == b

  // Ties are broken by the words' alphabetical order, so it doesn't matter which is version A.
  cuts = if key_text(a) <= key_text(b) {
    column_ends(a, b)
  } else {
    column_ends(b, a).map(end => Both { a: end.b, b: end.a })
  }

  cut_both(a, b, cuts)
}

type Move = same | vowels_exchanged | exchanged | skipped

// A letter that has no partner joins an exchange beside it, so that "hu" stands for "w". It doesn't
// join two vowels, or "qu" and "cco" would hide the exchange of "u" and "o".
fn column_ends(a_letters: [Letter], b_letters: [Letter]) -> List<Both<Int>> {
  (a, b) = (sounds_of(a_letters), sounds_of(b_letters))
  var ends = List<Both<Int>>(), at = Both<Int> { a: 0, b: 0 }, open = Move.same
  for step in cheapest_steps(a, b, skip_cost, (x, y) => exchange_cost(x, y)) {
    move = if step == :both { move_between(a[at.a], b[at.b]) } else { Move.skipped }
    match (open, move) {
      (:skipped | :exchanged, :skipped) => {}
      (:skipped, :exchanged) => open = :exchanged
      else => {
        ends.push(at)
        open = move
      }
    }

    at = advance(at, step)
  }

  ends
}

fn move_between(a: Sound, b: Sound) -> Move {
  if a.key == b.key { return :same }
  if a.is_vowel() and b.is_vowel() { :vowels_exchanged } else { :exchanged }
}
