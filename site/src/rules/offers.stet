// Works out how each word could be respelled. An offer does nothing until a choice approves it.
import ./choices { Extension, Ruling }
import ./columns { Column, key_row, spelling_of }
import ./form_reading { breaks_into, is_read_as, is_u_form }
import ./letters { Letter }
import ./patterns { Pattern }
import ./respelling { Exchange, without_overlaps }
import ./sides { Forms, Side }
import ./sites { Site, bears_on, find_sites, letters_before, reads_its_letters }
import ./spans { Span }
import ./tokens { Token, has_spelling }

pub type Basis =
  // The other version has the new form here, with the pattern's neighbors.
  | example
  // It has the new form without the neighbors, in a word that has an example of some pattern.
  | beside_example
  // It has the new form, but nothing else suggests a convention, so this may be another word.
  | stray
  // The neighbors are here, and the other version doesn't have the new form.
  | exception
  // The neighbors are here, and the word has no partner.
  | unpaired

// An offer to replace some whole letters of a passage's token by the form that `ruling` chooses.
pub data Offer { token: Int, span: Span, ruling: Ruling, basis: Basis }

// Returns what the teachers have to choose, besides the ruling, for an offer that's no example.
pub fn Offer.extension(self, word: Token) -> Extension {
  Extension { ruling: @ruling, word: word.key, letter: @span.from }
}

pub fn Offer.exchange(self) -> Exchange { Exchange { span: @span, form: @ruling.chosen() } }

// Returns what taking these offers does to their word. They're sorted by where they start.
pub fn exchanges_of(offers: [Offer]) -> List<Exchange> {
  claim are_exchanges_of(result, offers)

  without_overlaps(offers.map(offer => offer.exchange()))
}

// Each exchange is one that was offered, and none is left out unless two of the offers overlap.
pub spec fn are_exchanges_of(made: [Exchange], offers: [Offer]) -> Bool {
  (every it in made {
    any offer in offers { offer.asks_for(it) }
  })
    and if every at in 1..offers.size {
      offers[at - 1].span.to <= offers[at].span.from
        and offers[at - 1].span.from < offers[at].span.to
    } {
      made.size == offers.size and every at, offer in offers { offer.asks_for(made[at]) }
    }
}

spec fn Offer.asks_for(self, it: Exchange) -> Bool {
  it.span == @span and it.form == @ruling.forms.get(@ruling.side)
}

// Whether the other version has the new form here.
pub fn Offer.is_attested(self) -> Bool { @basis is :example | :beside_example | :stray }

// Whether choosing its form isn't enough, so that it takes a press of its own.
pub fn Offer.needs_press(self) -> Bool { @basis is not (:example | :beside_example) }

// Whether the letters that it would replace spell the form that wasn't chosen.
pub spec fn Offer.fits(self, letters: [Letter]) -> Bool {
  @span.to <= letters.size
    and letters[@span.from..@span.to].flat_map(it => it.key.bytes)
      == @ruling.forms.get(@ruling.side.other())
}

// An offer that says the other version has the new form is made just where it does.
pub spec fn Offer.is_truthful(self, columns: [Column], version: Side) -> Bool {
  @basis is :exception | :unpaired or any site: Site {
    site.is_in(key_row(columns, :a), key_row(columns, :b))
      and site.found == @ruling.forms
      and letters_before(columns, site.from, version) == @span.from
      and letters_before(columns, site.to, version) == @span.to
  }
}

// An example or a counterexample of the pattern with these forms.
pub data Occurrence { forms: Forms, site: Site, is_near: Bool }

pub fn find_occurrences(columns: [Column], patterns: [Pattern]) -> List<Occurrence> {
  claim every it in result { it.site.is_in(key_row(columns, :a), key_row(columns, :b)) }
  claim every at in 0..columns.size {
    is_exchanged(columns, at, patterns) == any it in result {
      it.site.found == it.forms and it.site.from <= at < it.site.to
    }
  }

  spelling = spelling_of(columns)
  patterns.flat_map(pattern => {
    find_sites(spelling, pattern.forms)
      .map(site => Occurrence {
        forms: pattern.forms,
        site,
        is_near: pattern.is_near(columns, site),
      })
      .filter(it => it.is_near or it.site.found == it.forms)
  })
}

// Whether the column is in a run where the versions have the two forms of one of the patterns.
pub spec fn is_exchanged(columns: [Column], at: Int, patterns: [Pattern]) -> Bool {
  (a, b) = (key_row(columns, :a), key_row(columns, :b))
  any pattern in patterns {
    any site: Site {
      site.is_in(a, b)
        and bears_on(pattern.forms, a, b, site.from, site.to)
        and site.found == pattern.forms
        and site.from <= at < site.to
    }
  }
}

// Whether one of the patterns accounts for a column.
pub fn is_explained(occurrences: [Occurrence], column: Int) -> Bool {
  occurrences.any(it => it.site.found == it.forms and it.site.from <= column < it.site.to)
}

pub fn offers_in(
  columns: [Column],
  occurrences: [Occurrence],
  version: Side,
  groups: [Text],
) -> List<Offer> {
  proved require every it in occurrences {
    it.site.is_in(key_row(columns, :a), key_row(columns, :b))
  }

  claim every it in result {
    it.token == 0 and it.fits(columns.flat_map(column => column.get(version)))
  }

  claim every it in result { it.is_truthful(columns, version) }

  var offers = List<Offer>()
  for occurrence in occurrences {
    (forms, site) = (occurrence.forms, occurrence.site)
    basis = basis_of(occurrence, occurrences)

    // Letters that one pattern accounts for are settled by that pattern alone.
    is_taken = any column in site.from..site.to { is_explained(occurrences, column) }
    if is_taken and basis == :exception { continue }

    side =
      Side.all.first_where(it => forms.get(it.other()) == site.found.get(version)) else continue
    span = site.span_in(columns, version)
    proof reads_its_letters(site, columns, version)
    offer = Offer { token: 0, span, ruling: Ruling { forms, side }, basis }

    // Unless the other version has a "w" for it, the "hu" of "huk" isn't that pattern's form.
    if basis == :exception
        and not offer.is_read_in(columns.flat_map(it => it.get(version)), groups) {
      continue
    }

    offers.push(offer)
  }

  offers.sorted_by(offer => (offer.span.from, offer.span.to))
}

fn basis_of(occurrence: Occurrence, in_word: [Occurrence]) -> Basis {
  if occurrence.site.found != occurrence.forms { return :exception }
  if occurrence.is_near { return :example }
  if in_word.any(it => it.is_near and it.site.found == it.forms) { :beside_example } else { :stray }
}

// A word that has no partner is lined up with itself, so it's never one of a pattern's examples.
pub fn offers_alone(
  tokens: [Token],
  patterns: [Pattern],
  version: Side,
  groups: [Text],
) -> List<Offer> {
  claim every it in result {
    it.basis == :unpaired and tokens.get(it.token) is some(word) and it.fits(word.letters)
  }

  var offers = List<Offer>()
  for at, token in tokens {
    if not has_spelling(token) { continue }
    columns: List<Column> = token.letters.map(letter => Column { a: [letter], b: [letter] })
    prove columns.flat_map(it => it.get(:a)) == token.letters
    in_word = offers_in(columns, find_occurrences(columns, patterns), :a, groups)
    offers += in_word
      .filter(offer => not in_word.any(longer => offer.is_inside(longer, version)))
      .filter(offer => not offer.breaks_into_u_form(token.letters, patterns, groups))
      .map(offer => Offer { ..offer, token: at, basis: :unpaired })
  }

  offers
}

// Whether this is for just a part of one of the version's own forms, such as one "c" of its "cc".
fn Offer.is_inside(self, longer: Offer, version: Side) -> Bool {
  longer.ruling.side != version
    and longer.span.overlaps(@span)
    and longer.span.contains(@span)
    and @span.size() < longer.span.size()
}

// Whether the letters that it would replace are read as the form that wasn't chosen.
fn Offer.is_read_in(self, letters: [Letter], groups: [Text]) -> Bool {
  is_read_as(@span, letters, @ruling.replaced(), @ruling.chosen(), groups)
}

// Whether this would change the "hu" of "huasi", where that's another pattern's way to write "w".
fn Offer.breaks_into_u_form(self, letters: [Letter], patterns: [Pattern], groups: [Text]) -> Bool {
  if is_u_form(@ruling.replaced(), @ruling.chosen(), groups) { return false }
  patterns.any(pattern => Side.all.any(side => {
    (form, against) = (pattern.forms.get(side), pattern.forms.get(side.other()))
    is_u_form(form, against, groups) and breaks_into(@span, letters, form, against, groups)
  }))
}
