// Lines up two lists. The same search is used for the words of a story and the letters of a word.
import ./sides { Both, Side }

// A step takes the next item from both lists, or from only one.
pub type Step = both | only(Side)

// Returns the steps whose costs add up to the least. `pair_cost` is none for two items that may not
// be paired. Time and memory grow with the product of the two sizes.
pub fn cheapest_steps<T>(
  a: [T],
  b: [T],
  skip_cost: Int,
  pair_cost: fn(T, T) -> Int?,
) -> List<Step> {
  // The cell at (i, j) is about a[i..] and b[j..].
  width = b.size + 1
  var costs = List.filled((a.size + 1) * width, 0)
  var firsts = List.filled((a.size + 1) * width, Step.both)
  for i in reverse 0..=a.size {
    for j in reverse 0..=b.size {
      if i == a.size and j == b.size { continue }
      cell = i * width + j
      skips_a = j == b.size or (i < a.size and costs[cell + width] <= costs[cell + 1])
      costs[cell] = skip_cost + costs[if skips_a { cell + width } else { cell + 1 }]
      firsts[cell] = :only(if skips_a { :a } else { :b })

      if i == a.size or j == b.size { continue }
      paired = (pair_cost(a[i], b[j]) else continue) + costs[cell + width + 1]
      if paired <= costs[cell] { (costs[cell], firsts[cell]) = (paired, :both) }
    }
  }

  var steps = List<Step>(), at = Both<Int> { a: 0, b: 0 }
  while at.a < a.size or at.b < b.size {
    step = firsts[at.a * width + at.b]
    steps.push(step)
    at = advance(at, step)
  }

  steps
}

pub fn advance(at: Both<Int>, step: Step) -> Both<Int> {
  match step {
    :both => Both { a: at.a + 1, b: at.b + 1 }
    :only(:a) => Both { a: at.a + 1, b: at.b }
    :only(:b) => Both { a: at.a, b: at.b + 1 }
  }
}

// Cuts both lists at each of `cuts`, which are in order, and leaves out the parts that are empty in
// both. An aligner only proposes cuts, so a poor alignment can't lose, add or move anything.
pub fn cut_both<T: Copy + Equal>(a: [T], b: [T], cuts: [Both<Int>]) -> List<Both<List<T>>> {
  claim result.flat_map(part => part.a) == a
  claim result.flat_map(part => part.b) == b

  var parts = List<Both<List<T>>>(), from = Both<Int> { a: 0, b: 0 }
  for to in cuts {
    if to != from { parts.push(Both { a: a[from.a..to.a], b: b[from.b..to.b] }) }
    from = to
  }

  if from.a < a.size or from.b < b.size { parts.push(Both { a: a[from.a..], b: b[from.b..] }) }
  parts
}
