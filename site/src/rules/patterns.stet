// Discovers the letter substitutions that recur, with the evidence for and against each.
import ./columns { Column, differs, forms_of, key_row, row_of, spelling_of }
import ./neighbors { Observation, fewest_words, telling_neighbors }
import ./sides { Forms, Side }
import ./sites {
  Neighbor, Site, bears_on, find_runs, find_sites, neighbors_between, neighbors_of, site_around,
  spells,
}

// More letters than this are a suffix or a root, and not a way of spelling a sound.
const longest_form = 2

// A word in its two spellings, and the first passage that has it.
pub data AlignedWord { forms: Forms, columns: List<Column>, passage: Int }

// A site in one of the aligned words. `is_near` says whether the pattern's neighbors are there.
pub data Evidence { word: Int, site: Site, is_near: Bool }

// A pattern with no neighbors applies anywhere in a word.
pub data Pattern {
  key forms: Forms,
  neighbors: List<Neighbor>,
  // Whether it adds a letter beside the same letter, as in "ta" and "taa".
  doubles: Bool,
  examples: List<Evidence> = [],
  counterexamples: List<Evidence> = [],
}

// Whether choosing this side's form makes no rule, since both versions keep the other form in at
// least as many counterexamples as there are examples.
pub fn Pattern.holds_word_by_word(self, side: Side) -> Bool {
  claim result == @is_contradicted(side)

  other = @forms.get(side.other())
  @counterexamples.count(it => it.site.found.a == other and it.site.found.b == other)
    >= @examples.size
}

pub spec fn Pattern.is_contradicted(self, chosen: Side) -> Bool {
  not_chosen = if chosen == :a { @forms.b } else { @forms.a }
  kept = Forms { a: not_chosen, b: not_chosen }
  not (@examples.size > @counterexamples.count(it => it.site.found == kept))
}

// Any run of any word's columns that has one of the forms is an example if it has both the
// neighbors and the exchange, and a counterexample if it has one without the other.
pub spec fn Pattern.lists_every_site(self, words: [AlignedWord]) -> Bool {
  every word, it in words {
    (a, b) = (key_row(it.columns, :a), key_row(it.columns, :b))
    every site: Site {
      if site.is_in(a, b) and bears_on(@forms, a, b, site.from, site.to) {
        match (@is_expected_at(it.columns, site), site.found == @forms) {
          (true, true) => @examples.has(Evidence { word, site, is_near: true })
          (true, false) => @counterexamples.has(Evidence { word, site, is_near: true })
          (false, true) => @counterexamples.has(Evidence { word, site, is_near: false })
          (false, false) => true
        }
      }
    }
  }
}

// That covers every run of letters, unless a version has several in one column. In such a word,
// each run where it has its form and the neighbors is in a counterexample, or else in one of the
// exchanges that are `known`.
pub spec fn Pattern.accounts_for_every_letter(self, words: [AlignedWord], known: [Forms]) -> Bool {
  every word, it in words {
    every side: Side {
      every from: Size {
        every to: Size {
          if is_predicted(@forms, @neighbors, it.columns, side, from, to) {
            any site: Site {
              site.has_letters(it.columns, side, from, to)
                and (known.has(site.found)
                  or @counterexamples.has(Evidence { word, site, is_near: true }))
            }
          }
        }
      }
    }
  }
}

spec fn is_predicted(
  forms: Forms,
  neighbors: [Neighbor],
  columns: [Column],
  side: Side,
  from: Size,
  to: Size,
) -> Bool {
  opaque

  letters = columns.flat_map(column => column.get(side))
  (any column in columns { column.get(side).size > 1 })
    and forms.get(side).size > 0
    and spells(letters.map(it => it.key.bytes), from, to, forms.get(side))
    and (neighbors.size == 0
      or any it in neighbors { it.stands_between(letters[..from], letters[to..]) })
}

spec fn Pattern.is_expected_at(self, columns: [Column], site: Site) -> Bool {
  has_neighbor(@neighbors, columns, site)
    and not (site.from == site.to and is_beside_added(@forms, columns, site) and not @doubles)
}

spec fn is_beside_added(forms: Forms, columns: [Column], site: Site) -> Bool {
  opaque

  (a, b) = (key_row(columns, :a), key_row(columns, :b))
  any side: Side {
    forms.get(side.other()).size == 0 and any run: Site {
      run.is_in(a, b)
        and bears_on(forms, a, b, run.from, run.to)
        and (run.from == site.to or run.to == site.from)
        and (run.found.a == forms.get(side) or run.found.b == forms.get(side))
    }
  }
}

spec fn has_neighbor(neighbors: [Neighbor], columns: [Column], site: Site) -> Bool {
  neighbors.size == 0 or any it in neighbors { it.stands_by_columns(columns, site.from, site.to) }
}

// Returns the patterns, with the best attested first.
pub fn find_patterns(words: [AlignedWord]) -> List<Pattern> {
  claim are_distinct(result)
  claim every pattern in result { pattern.lists_every_site(words) }
  claim every pattern in result {
    pattern.accounts_for_every_letter(words, result.map(it => it.forms))
  }

  patterns = study_all(words)
  known = patterns.map(it => it.forms)
  patterns.map(pattern => with_hidden_counterexamples(pattern, words, known))
}

// Returns just the patterns' forms, which is much less work. Only a letter that's added or dropped
// has to be studied to know whether it's a pattern.
pub fn pattern_forms(words: [AlignedWord]) -> List<Forms> {
  candidates = recurring(words)
  if not candidates.any(adds_letter) { return candidates }
  spellings = words.map(word => spelling_of(word.columns))
  candidates.filter(forms => not adds_letter(forms) or study(forms, words, spellings) is not none)
}

fn adds_letter(forms: Forms) -> Bool { forms.a.is_empty() or forms.b.is_empty() }

pub spec fn are_distinct(patterns: [Pattern]) -> Bool {
  every one in patterns {
    every other in patterns { one.forms != other.forms or one == other }
  }
}

fn study_all(words: [AlignedWord]) -> List<Pattern> {
  claim are_distinct(result)
  claim every pattern in result { pattern.lists_every_site(words) }

  spellings = words.map(word => spelling_of(word.columns))
  candidates = recurring(words)
  var patterns = List<Pattern>()
  for done, forms in candidates {
    invariant are_distinct(patterns) and every it in patterns { candidates[..done].has(it.forms) }

    if study(forms, words, spellings) is some(pattern) { patterns.push(pattern) }
  }

  patterns.sorted_by(pattern => -pattern.examples.size)
}

// A form may share its column with other letters, as "h" does where "hu" stands for "w", and is
// then no site. It's a counterexample all the same, unless that column is a pattern of its own.
fn with_hidden_counterexamples(pattern: Pattern, words: [AlignedWord], known: [Forms]) -> Pattern {
  claim result.forms == pattern.forms
  claim if pattern.lists_every_site(words) { result.lists_every_site(words) }
  claim result.accounts_for_every_letter(words, known)

  predicted = words.map(
    it => predicted_sites(pattern, it.columns, :a) + predicted_sites(pattern, it.columns, :b)
  )
  Pattern { ..pattern, counterexamples: with_unknown(pattern.counterexamples, predicted, known) }
}

// Adds each word's sites that aren't `known` exchanges, in the order of the story.
fn with_unknown(listed: [Evidence], sites: [List<Site>], known: [Forms]) -> List<Evidence> {
  claim every it in listed { result.has(it) }
  claim every word, in_word in sites {
    every site in in_word {
      known.has(site.found) or result.has(Evidence { word, site, is_near: true })
    }
  }

  var all: List<Evidence> = listed
  for word, in_word in sites {
    for site in in_word {
      evidence = Evidence { word, site, is_near: true }
      if not known.has(site.found) and not all.has(evidence) { all.push(evidence) }
    }
  }

  all.sorted_by(it => it.word)
}

// Returns a site around each run where one version has its form, with the neighbors. If each of
// its letters has a column to itself, they've all been found already.
fn predicted_sites(pattern: Pattern, columns: [Column], side: Side) -> List<Site> {
  claim every from: Size {
    every to: Size {
      if is_predicted(pattern.forms, pattern.neighbors, columns, side, from, to) {
        any site in result { site.has_letters(columns, side, from, to) }
      }
    }
  }

  (form, neighbors) = (pattern.forms.get(side), pattern.neighbors)
  if form.is_empty() or columns.all(column => column.get(side).size <= 1) { return [] }
  letters = columns.flat_map(column => column.get(side))
  runs = find_runs(letters, form)
  var sites = List<Site>()
  for done, span in runs {
    invariant every run in runs[..done] {
      if is_predicted(pattern.forms, neighbors, columns, side, run.from, run.to) {
        any site in sites { site.has_letters(columns, side, run.from, run.to) }
      }
    }

    around = neighbors_between(letters[..span.from], letters[span.to..])
    if neighbors.is_empty() or around.any(it => neighbors.has(it)) {
      sites.push(site_around(columns, side, span))
    }
  }

  sites
}

// The gap before the "h" of "hampiq" is no place to add one, whatever its neighbors.
pub fn Pattern.is_near(self, columns: [Column], site: Site) -> Bool {
  claim result == @is_expected_at(columns, site)

  (@neighbors.is_empty() or neighbors_of(columns, site).any(it => @neighbors.has(it)))
    and (site.from < site.to or @doubles or not adjoins_added(@forms, columns, site))
}

// Whether the letters that one form has, and the other lacks, stand right beside the site.
fn adjoins_added(forms: Forms, columns: [Column], site: Site) -> Bool {
  claim result == is_beside_added(forms, columns, site)

  if not forms.a.is_empty() and not forms.b.is_empty() { return false }
  added = if forms.a.is_empty() { forms.b } else { forms.a }
  find_sites(spelling_of(columns), forms).any(run => {
    (run.from == site.to or run.to == site.from) and (run.found.a == added or run.found.b == added)
  })
}

fn recurring(words: [AlignedWord]) -> List<Forms> {
  var found_in = Map<Forms, Set<Int>>()
  for at, word in words {
    for column in word.columns {
      if differs(column) and max(column.a.size, column.b.size) <= longest_form {
        found_in.get_or_insert(forms_of(column), Set<Int>()).add(at)
      }
    }
  }

  found_in.retain((_, found) => found.size >= fewest_words)
  found_in.keys()
}

fn sites_in_words(spellings: [List<Forms>], forms: Forms) -> List<(Int, Site)> {
  claim every word, spelling in spellings {
    (a, b) = (row_of(spelling, :a), row_of(spelling, :b))
    every site: Site {
      if site.is_in(a, b) and bears_on(forms, a, b, site.from, site.to) { result.has((word, site)) }
    }
  }

  var sites = List<(Int, Site)>()
  for word, spelling in spellings {
    sites += find_sites(spelling, forms).map(site => (Int(word), site))
  }

  sites
}

fn study(forms: Forms, words: [AlignedWord], spellings: [List<Forms>]) -> Pattern? {
  proved require spellings.size == words.size and every at, word in words {
    every side: Side { row_of(spellings[at], side) == key_row(word.columns, side) }
  }

  claim if result is some(pattern) { pattern.forms == forms and pattern.lists_every_site(words) }

  sites = sites_in_words(spellings, forms)
  neighbors = telling_neighbors(sites.map(((word, site)) => Observation {
    word,
    neighbors: neighbors_of(words[word].columns, site),
    is_substituted: site.found == forms,
  }))

  // "Add an h anywhere" isn't a convention that anyone could follow.
  if neighbors.is_empty() and adds_letter(forms) { return none }

  doubles = sites.any(
    ((word, site)) => site.found == forms and adjoins_added(forms, words[word].columns, site)
  )
  pattern = Pattern { forms, neighbors, doubles }
  weigh(pattern, sites.map(((word, site)) => Evidence {
    word,
    site,
    is_near: pattern.is_near(words[word].columns, site),
  }))
}

fn weigh(pattern: Pattern, evidence: [Evidence]) -> Pattern {
  // Wherever the pattern would mislead a teacher, it says so. That's where it predicts a
  // substitution that isn't there, and where there's one that it doesn't predict.
  claim every it in evidence {
    if it.is_near and it.site.found != pattern.forms { result.counterexamples.has(it) }
  }

  claim every it in evidence {
    if not it.is_near and it.site.found == pattern.forms { result.counterexamples.has(it) }
  }

  claim every it in result.examples {
    evidence.has(it) and it.is_near and it.site.found == pattern.forms
  }

  claim every it in evidence {
    if it.is_near and it.site.found == pattern.forms { result.examples.has(it) }
  }

  claim every it in result.counterexamples {
    evidence.has(it) and it.is_near != (it.site.found == pattern.forms)
  }

  claim result.forms == pattern.forms and result.neighbors == pattern.neighbors
  claim result.doubles == pattern.doubles

  Pattern {
    ..pattern,
    examples: evidence.filter(it => it.is_near and it.site.found == pattern.forms),
    counterexamples: evidence.filter(it => it.is_near != (it.site.found == pattern.forms)),
  }
}
