// Works out which neighboring letters go with a substitution.
import ./sites { Neighbor }

// A site where the substitution could have happened, and whether it did.
pub data Observation { word: Int, neighbors: List<Neighbor>, is_substituted: Bool }

// It takes this many different words to make a pattern, or to add a neighbor to one.
pub const fewest_words = 2

// How much of the score a neighbor has to add, so that a long story doesn't collect coincidences.
const least_gain = 0.015

data Tally { hits: Int = 0, misses: Int = 0 }

// Returns a few neighbors that between them are found where the substitution happens, and seldom
// where it doesn't. Returns none of them if it's as well described as happening anywhere.
pub fn telling_neighbors(observations: [Observation]) -> List<Neighbor> {
  total = observations.count(it => it.is_substituted)
  var left =
    observations.map(it => Observation { ..it, neighbors: distinct(it.neighbors.map(plain)) })
  var chosen = List<Neighbor>(), covered = Tally {}
  while best_addition(left, covered, total) is some((neighbor, tally)) {
    if score(tally, total) < score(covered, total) + least_gain { break }
    left.retain(it => not it.neighbors.has(neighbor))
    chosen.push(neighbor)
    covered = tally
  }

  anywhere = Tally { hits: total, misses: observations.size - total }
  if score(covered, total) < score(anywhere, total) + least_gain * F64(chosen.size + 1) {
    return []
  }

  distinct(observations.flat_map(it => it.neighbors))
    .filter(neighbor => chosen.has(plain(neighbor)))
    .sorted_by(neighbor => (Int(neighbor.position), neighbor.letter[..]))
}

// Returns the neighbor that would raise the score most, and what would then be covered.
fn best_addition(left: [Observation], covered: Tally, total: Int) -> (Neighbor, Tally)? {
  var tallies = Map<Neighbor, Tally>(), words = Map<Neighbor, Set<Int>>()
  for observation in left {
    for neighbor in observation.neighbors {
      if observation.is_substituted {
        tallies.get_or_insert(neighbor, covered).hits += 1
        words.get_or_insert(neighbor, Set<Int>()).add(observation.word)
      } else {
        tallies.get_or_insert(neighbor, covered).misses += 1
      }
    }
  }

  tallies.retain((neighbor, _) => (words.get(neighbor)?.size else 0) >= fewest_words)
  tallies
    .map((neighbor, tally) => (neighbor, tally))
    .sorted_by(((neighbor, _)) => (Int(neighbor.position), neighbor.letter[..]))
    .min_by(((_, tally)) => -score(tally, total))
}

// This is the F1 score, which is 1 when the neighbors cover every substitution and nothing else.
fn score(tally: Tally, total: Int) -> F64 {
  if tally.hits == 0 { 0.0 } else { F64(2 * tally.hits) / F64(tally.hits + tally.misses + total) }
}

// A stop has the same effect on its neighbors whether it's plain, aspirated or ejective, so "q",
// "qh" and "q'" pool their evidence.
fn plain(neighbor: Neighbor) -> Neighbor {
  stop = match neighbor.letter {
    "chh" | "ch'" => "ch"
    "kh" | "k'" => "k"
    "ph" | "p'" => "p"
    "qh" | "q'" => "q"
    "th" | "t'" => "t"
    else => return neighbor
  }

  Neighbor { position: neighbor.position, letter: stop }
}

fn distinct(neighbors: [Neighbor]) -> List<Neighbor> { Set.of(neighbors).keys() }
