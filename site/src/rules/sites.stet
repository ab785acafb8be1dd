// Finds the places in a word that bear on a pattern, and the letters around them.
import ./columns { Column }
import ./sides { Both, Forms, Side }

// A run of a word's columns, with what each version has there. An empty run is the place between
// two columns, where a letter might have been added.
pub data Site { from: Size, to: Size, found: Forms } where from <= to

// Returns where the site starts and ends among one version's letters.
pub fn Site.letter_range(self, columns: [Column], side: Side) -> (Int, Int) {
  (columns[..@from].sum(it => it.get(side).size), columns[..@to].sum(it => it.get(side).size))
}

// Where a site stands: right after a letter, right before it, at an edge of the word, or with one
// letter in between, as the first "u" of "sunqu" is `two_before` its "q".
pub type Place = after | before | at_start | at_end | two_after | two_before

// `letter` is a key, and is empty for the edges of a word.
pub data Neighbor { place: Place, letter: Text = "" }

const places_behind: List<Place> = [:after, :two_after]
const places_ahead: List<Place> = [:before, :two_before]

// Returns every site where version A has `forms.a` or version B has `forms.b`, and every site where
// the versions have the two forms the other way round.
pub fn find_sites(columns: [Forms], forms: Forms) -> List<Site> {
  var sites = List<Site>()
  for from in 0..=columns.size {
    for side in Side.all {
      site = site_at(columns, from, side, forms.get(side)) else continue
      if not sites.has(site) { sites.push(site) }
    }

    reversed = site_at(columns, from, :a, forms.b) else continue
    if reversed.found.b == forms.a { sites.push(reversed) }
  }

  sites
}

fn site_at(columns: [Forms], from: Size, side: Side, form: Str) -> Site? {
  to = try end_of_form(columns, from, side, form)
  run = columns[from..to]
  found = Both { a: run.map(it => it.a).join(""), b: run.map(it => it.b).join("") }
  Site { from, to, found }
}

fn end_of_form(columns: [Forms], from: Size, side: Side, form: Str) -> Size? {
  if form.is_empty() {
    if from < columns.size and columns[from].get(side).is_empty() { return from + 1 }

    // The place just after an empty column is the same place, for this version.
    return if from > 0 and columns[from - 1].get(side).is_empty() { none } else { from }
  }

  var rest = form
  for at in from..columns.size {
    letters = columns[at].get(side)
    if at == from and letters.is_empty() { return none }
    rest = try rest.strip_prefix(letters)
    if rest.is_empty() { return at + 1 }
  }

  none
}

// Returns a site's neighbors in either version, each with the column that it's in.
pub fn neighbors_of(columns: [Column], site: Site) -> List<(Neighbor, Int?)> {
  var found = List<(Neighbor, Int?)>()
  for side in Side.all {
    var seen = 0
    for at in reverse 0..site.from {
      for letter in reverse columns[at].get(side) {
        if seen < 2 {
          found.push((Neighbor { place: places_behind[seen], letter: letter.key }, at))
        }

        seen += 1
      }
    }

    if seen == 0 { found.push((Neighbor { place: :at_start }, none)) }

    seen = 0
    for at in site.to..columns.size {
      for letter in columns[at].get(side) {
        if seen < 2 {
          found.push((Neighbor { place: places_ahead[seen], letter: letter.key }, at))
        }

        seen += 1
      }
    }

    if seen == 0 { found.push((Neighbor { place: :at_end }, none)) }
  }

  found
}
