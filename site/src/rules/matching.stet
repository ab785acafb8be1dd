// Finds which word of one version is which word of the other.
import diff
import ./alignment { advance, cheapest_steps }
import ./pattern_alignment { is_accounted_for }
import ./sides { Both, Forms }
import ./sounds { Sound, distance, outline, skip_cost, sounds_of }
import ./tokens { Token, longest_word }

// The search compares every word with every other, so a longer stretch is cut in two first.
const most_comparisons = 2500

// Pairing two words costs from 0 to 100, which is always less than skipping both.
const word_skip_cost = 60

// It costs no more than this if the story's patterns account for all that differs.
const accounted_cost = 50

data Word { token: Int, key: Text, sounds: List<Sound> }

// Returns the positions, among the tokens, of the words that match. They're in order on both sides.
pub fn match_words(tokens: Both<List<Token>>, known: [Forms]) -> List<Both<Int>> {
  match_stretch(words_of(tokens.a), words_of(tokens.b), known)
}

fn words_of(tokens: [Token]) -> List<Word> {
  var words = List<Word>()
  for at, token in tokens {
    if token.is_word and token.letters.size <= longest_word {
      words.push(Word { token: at, key: token.key, sounds: sounds_of(token.letters) })
    }
  }

  words
}

fn match_stretch(a: [Word], b: [Word], known: [Forms]) -> List<Both<Int>> {
  if a.size * b.size > most_comparisons {
    cut = landmark(a, b) else Both<Int> { a: a.size / 2, b: b.size / 2 }
    return match_stretch(a[..cut.a], b[..cut.b], known)
      + match_stretch(a[cut.a..], b[cut.b..], known)
  }

  var matches = List<Both<Int>>(), at = Both<Int> { a: 0, b: 0 }
  for step in cheapest_steps(a, b, word_skip_cost, (x, y) => pair_cost(x, y, known)) {
    if step == :both { matches.push(Both { a: a[at.a].token, b: b[at.b].token }) }
    at = advance(at, step)
  }

  matches
}

// Returns the cut nearest the middle where a plain diff finds the same word in both versions. It
// goes by the words' outlines, since two spellings may have few words exactly in common, and it
// prefers a cut where the word before agrees too, since one word alone may be a coincidence.
fn landmark(a: [Word], b: [Word]) -> Both<Int>? {
  changes = diff.items(a.map(word => outline(word.sounds)), b.map(word => outline(word.sounds)))
  var cuts = List<(Bool, Both<Int>)>()
  for i in 1..changes.size {
    if changes[i] is :same(in_a, in_b) {
      cuts.push((changes[i - 1] is not :same(_, _), Both { a: in_a, b: in_b }))
    }
  }

  (try cuts.min_by(((is_alone, at)) => (is_alone, (at.a + at.b - (a.size + b.size) / 2).abs()))).1
}

fn pair_cost(a: Word, b: Word, known: [Forms]) -> Int? {
  cost = cost_by_letters(a, b)
  if cost is some(it) and it <= accounted_cost { return it }
  if is_accounted_for(a.sounds, b.sounds, known) { accounted_cost } else { cost }
}

// Two words are too far apart to pair if much more than half of their letters differ.
fn cost_by_letters(a: Word, b: Word) -> Int? {
  if a.key == b.key { return 0 }
  limit = 3 * (a.sounds.size + b.sounds.size)
  if (a.sounds.size - b.sounds.size).abs() * skip_cost > limit { return none }
  cost = distance(a.sounds, b.sounds)
  if cost > limit { none } else { 100 * cost / limit }
}
