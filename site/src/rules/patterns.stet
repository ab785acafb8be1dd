// Discovers the letter substitutions that recur, with the evidence for and against each.
import ./columns { Column, differs, forms_of, key_row, row_of, spelling_of }
import ./neighbors { Observation, fewest_words, telling_neighbors }
import ./sides { Forms, Side }
import ./sites { Neighbor, Site, bears_on, find_sites, neighbors_of }

// More letters than this are a suffix or a root, and not a way of spelling a sound.
const longest_form = 2

// A word in its two spellings, and the first passage that has it.
pub data AlignedWord { forms: Forms, columns: List<Column>, passage: Int }

// A site in one of the aligned words. `is_near` says whether the pattern's neighbors are there.
pub data Evidence { word: Int, site: Site, is_near: Bool }

// A pattern with no neighbors applies anywhere in a word.
pub data Pattern {
  key forms: Forms,
  neighbors: List<Neighbor>,
  examples: List<Evidence>,
  counterexamples: List<Evidence>,
}

// Whether choosing this side's form makes no rule, since both versions keep the other form in at
// least as many counterexamples as there are examples.
pub fn Pattern.holds_word_by_word(self, side: Side) -> Bool {
  other = @forms.get(side.other())
  @counterexamples.count(it => it.site.found.a == other and it.site.found.b == other)
    >= @examples.size
}

// Any run of any word's columns that has one of the forms is an example if it has both the
// neighbors and the exchange, and a counterexample if it has one without the other.
pub spec fn Pattern.lists_every_site(self, words: [AlignedWord]) -> Bool {
  every word, it in words {
    (a, b) = (key_row(it.columns, :a), key_row(it.columns, :b))
    every site: Site {
      if site.is_in(a, b) and bears_on(@forms, a, b, site.from, site.to) {
        match (has_neighbor(@neighbors, it.columns, site), site.found == @forms) {
          (true, true) => @examples.has(Evidence { word, site, is_near: true })
          (true, false) => @counterexamples.has(Evidence { word, site, is_near: true })
          (false, true) => @counterexamples.has(Evidence { word, site, is_near: false })
          (false, false) => true
        }
      }
    }
  }
}

spec fn has_neighbor(neighbors: [Neighbor], columns: [Column], site: Site) -> Bool {
  neighbors.size == 0 or any it in neighbors { it.stands_by_columns(columns, site.from, site.to) }
}

// Returns the patterns, with the best attested first.
pub fn find_patterns(words: [AlignedWord]) -> List<Pattern> {
  claim every pattern in result { pattern.lists_every_site(words) }

  spellings = words.map(word => spelling_of(word.columns))
  recurring(words)
    .filter_map(forms => study(forms, words, spellings))
    .sorted_by(pattern => -pattern.examples.size)
}

pub fn is_near(neighbors: [Neighbor], columns: [Column], site: Site) -> Bool {
  claim result == has_neighbor(neighbors, columns, site)

  neighbors.is_empty() or neighbors_of(columns, site).any(neighbor => neighbors.has(neighbor))
}

fn recurring(words: [AlignedWord]) -> List<Forms> {
  var found_in = Map<Forms, Set<Int>>()
  for at, word in words {
    for column in word.columns {
      if differs(column) and max(column.a.size, column.b.size) <= longest_form {
        found_in.get_or_insert(forms_of(column), Set<Int>()).add(at)
      }
    }
  }

  found_in.retain((_, found) => found.size >= fewest_words)
  found_in.keys()
}

fn sites_in_words(spellings: [List<Forms>], forms: Forms) -> List<(Int, Site)> {
  claim every word, spelling in spellings {
    (a, b) = (row_of(spelling, :a), row_of(spelling, :b))
    every site: Site {
      if site.is_in(a, b) and bears_on(forms, a, b, site.from, site.to) { result.has((word, site)) }
    }
  }

  var sites = List<(Int, Site)>()
  for word, spelling in spellings {
    sites += find_sites(spelling, forms).map(site => (Int(word), site))
  }

  sites
}

fn study(forms: Forms, words: [AlignedWord], spellings: [List<Forms>]) -> Pattern? {
  proved require spellings.size == words.size and every at, word in words {
    every side: Side { row_of(spellings[at], side) == key_row(word.columns, side) }
  }

  claim if result is some(pattern) { pattern.lists_every_site(words) }

  sites = sites_in_words(spellings, forms)
  neighbors = telling_neighbors(sites.map(((word, site)) => Observation {
    word,
    neighbors: neighbors_of(words[word].columns, site),
    is_substituted: site.found == forms,
  }))

  // "Add an h anywhere" isn't a convention that anyone could follow.
  if neighbors.is_empty() and (forms.a.is_empty() or forms.b.is_empty()) { return none }

  weigh(forms, neighbors, sites.map(((word, site)) => Evidence {
    word,
    site,
    is_near: is_near(neighbors, words[word].columns, site),
  }))
}

fn weigh(forms: Forms, neighbors: [Neighbor], evidence: [Evidence]) -> Pattern {
  // Wherever the pattern would mislead a teacher, it says so. That's where it predicts a
  // substitution that isn't there, and where there's one that it doesn't predict.
  claim every it in evidence {
    if it.is_near and it.site.found != forms { result.counterexamples.has(it) }
  }

  claim every it in evidence {
    if not it.is_near and it.site.found == forms { result.counterexamples.has(it) }
  }

  claim every it in result.examples { evidence.has(it) and it.is_near and it.site.found == forms }
  claim every it in evidence {
    if it.is_near and it.site.found == forms { result.examples.has(it) }
  }

  claim every it in result.counterexamples {
    evidence.has(it) and it.is_near != (it.site.found == forms)
  }

  claim result.forms == forms and result.neighbors == neighbors

  Pattern {
    forms,
    neighbors,
    examples: evidence.filter(it => it.is_near and it.site.found == forms),
    counterexamples: evidence.filter(it => it.is_near != (it.site.found == forms)),
  }
}
