// Discovers the letter substitutions that recur, with the evidence for and against each.
import ./columns { Column, differs, forms_of }
import ./neighbors { Observation, fewest_words, telling_neighbors }
import ./sides { Forms, Side }
import ./sites { Neighbor, Site, find_sites, neighbors_of }

// More letters than this are a suffix or a root, and not a way of spelling a sound.
const longest_form = 2

// A word in its two spellings, and the first passage that has it.
pub data AlignedWord { forms: Forms, columns: List<Column>, passage: Int }

// A site in one of the aligned words. `is_near` says whether the pattern's neighbors are there.
pub data Evidence { word: Int, site: Site, is_near: Bool }

// A pattern with no neighbors applies anywhere in a word.
pub data Pattern {
  key forms: Forms,
  neighbors: List<Neighbor>,
  examples: List<Evidence>,
  counterexamples: List<Evidence>,
}

// Whether choosing this side's form makes no rule, since both versions keep the other form in at
// least as many counterexamples as there are examples.
pub fn Pattern.holds_word_by_word(self, side: Side) -> Bool {
  other = @forms.get(side.other())
  @counterexamples.count(it => it.site.found.a == other and it.site.found.b == other)
    >= @examples.size
}

// Returns the patterns, with the best attested first.
pub fn find_patterns(words: [AlignedWord]) -> List<Pattern> {
  spellings = words.map(word => word.columns.map(forms_of))
  recurring(words)
    .filter_map(forms => study(forms, words, spellings))
    .sorted_by(pattern => -pattern.examples.size)
}

pub fn is_near(neighbors: [Neighbor], columns: [Column], site: Site) -> Bool {
  neighbors.is_empty()
    or neighbors_of(columns, site).any(((neighbor, _)) => neighbors.has(neighbor))
}

fn recurring(words: [AlignedWord]) -> List<Forms> {
  var found_in = Map<Forms, Set<Int>>()
  for at, word in words {
    for column in word.columns {
      if differs(column) and max(column.a.size, column.b.size) <= longest_form {
        found_in.get_or_insert(forms_of(column), Set<Int>()).add(at)
      }
    }
  }

  found_in.retain((_, found) => found.size >= fewest_words)
  found_in.keys()
}

fn study(forms: Forms, words: [AlignedWord], spellings: [List<Forms>]) -> Pattern? {
  var sites = List<(Int, Site)>()
  for word, spelling in spellings {
    for site in find_sites(spelling, forms) { sites.push((word, site)) }
  }

  neighbors = telling_neighbors(sites.map(((word, site)) => Observation {
    word,
    neighbors: neighbors_of(words[word].columns, site).map(((neighbor, _)) => neighbor),
    is_substituted: site.found == forms,
  }))

  // "Add an h anywhere" isn't a convention that anyone could follow.
  if neighbors.is_empty() and (forms.a.is_empty() or forms.b.is_empty()) { return none }

  weigh(forms, neighbors, sites.map(((word, site)) => Evidence {
    word,
    site,
    is_near: is_near(neighbors, words[word].columns, site),
  }))
}

fn weigh(forms: Forms, neighbors: [Neighbor], evidence: [Evidence]) -> Pattern {
  // Wherever the pattern would mislead a teacher, it says so. That's where it predicts a
  // substitution that isn't there, and where there's one that it doesn't predict.
  claim every it in evidence {
    if it.is_near and it.site.found != forms { result.counterexamples.has(it) }
  }

  claim every it in evidence {
    if not it.is_near and it.site.found == forms { result.counterexamples.has(it) }
  }

  claim every it in result.examples { evidence.has(it) and it.is_near and it.site.found == forms }

  Pattern {
    forms,
    neighbors,
    examples: evidence.filter(it => it.is_near and it.site.found == forms),
    counterexamples: evidence.filter(it => it.is_near != (it.site.found == forms)),
  }
}
