// Works out how each word could be respelled. An offer does nothing until a choice approves it.
import ./choices { Ruling }
import ./columns { Column, forms_of }
import ./matching { longest_word }
import ./patterns { Pattern, is_near }
import ./sides { Both, Forms, Side }
import ./sites { Site, find_sites }
import ./tokens { Token }

// An offer to replace some whole letters of a passage's token by the form that `ruling` chooses.
// Unless the place is one of the pattern's examples, the ruling alone doesn't approve it.
pub data Offer { token: Int, from: Size, to: Size, ruling: Ruling, is_example: Bool }
  where from <= to

// An example or a counterexample of the pattern with these forms.
pub data Occurrence { forms: Forms, site: Site, is_near: Bool }

pub fn find_occurrences(columns: [Column], patterns: [Pattern]) -> List<Occurrence> {
  spelling = columns.map(forms_of)
  patterns.flat_map(pattern => {
    find_sites(spelling, pattern.forms)
      .map(site => Occurrence {
        forms: pattern.forms,
        site,
        is_near: is_near(pattern.neighbors, columns, site),
      })
      .filter(it => it.is_near or it.site.found == it.forms)
  })
}

// Returns the forms of the pattern that accounts for a column, if there's one.
pub fn pattern_at(occurrences: [Occurrence], column: Int) -> Forms? {
  occurrences.first_where(
    it => it.site.found == it.forms and it.site.from <= column < it.site.to
  )?.forms
}

pub fn offers_in(
  columns: [Column],
  occurrences: [Occurrence],
  version: Side,
  token: Int = 0,
) -> List<Offer> {
  var offers = List<Offer>()
  for occurrence in occurrences {
    (forms, site) = (occurrence.forms, occurrence.site)
    is_example = site.found == forms and occurrence.is_near

    // Letters that one pattern accounts for are settled by that pattern alone.
    is_taken = any column in site.from..site.to { pattern_at(occurrences, column) is not none }
    if is_taken and site.found != forms { continue }

    side =
      Side.all.first_where(it => forms.get(it.other()) == site.found.get(version)) else continue
    from = columns[..site.from].sum(column => column.get(version).size)
    to = columns[..site.to].sum(column => column.get(version).size)
    offers.push(Offer { token, from, to, ruling: Ruling { forms, side }, is_example })
  }

  offers.sorted_by(offer => (offer.from, offer.to))
}

// A word that has no partner is lined up with itself, so it's never one of a pattern's examples.
pub fn offers_alone(tokens: [Token], patterns: [Pattern]) -> List<Offer> {
  var offers = List<Offer>()
  for at, token in tokens {
    if not token.is_word or token.letters.size > longest_word { continue }
    columns: List<Column> = token.letters.map(letter => Column { a: [letter], b: [letter] })
    offers += offers_in(columns, find_occurrences(columns, patterns), :a, token: at)
  }

  offers
}
