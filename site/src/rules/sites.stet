// Finds the sites in a word that bear on a pattern, and the letters around them.
import json { Json }
import ./columns { Column, key_row, row_of, spelling_of }
import ./joining { joins_bytes, joins_groups }
import ./letters { Letter }
import ./sides { Both, Forms, Side }
import ./spans { Span }

// A run of a word's columns, with what each version has there. An empty run is the point between
// two columns, where a letter might have been added.
pub data Site { from: Size, to: Size, found: Forms } where from <= to

// Returns where the site starts and ends among one version's letters.
pub fn Site.span_in(self, columns: [Column], side: Side) -> Span {
  Span { from: count_letters(columns, @from, side), to: count_letters(columns, @to, side) }
}

fn count_letters(columns: [Column], before: Size, side: Side) -> Int {
  claim result == letters_before(columns, before, side)

  columns[..before].sum(it => it.get(side).size)
}

pub spec fn letters_before(columns: [Column], column: Size, side: Side) -> Int {
  columns[..min(column, columns.size)].flat_map(it => it.get(side)).size
}

// What a site says that a version has there is what that version's letters spell.
pub proof fn reads_its_letters(site: Site, columns: [Column], side: Side) {
  require site.is_in(key_row(columns, :a), key_row(columns, :b))

  spec letters = columns.flat_map(it => it.get(side))
  spec from = letters_before(columns, site.from, side)
  spec to = letters_before(columns, site.to, side)
  claim from <= to <= letters.size
    and letters[from..to].flat_map(it => it.key.bytes) == site.found.get(side)

  spec run = columns[site.from..site.to]
  prove letters[from..to] == run.flat_map(it => it.get(side))
  joins_groups(
    run,
    column => column.get(side).flat_map(it => it.key.bytes),
    it => it.get(side),
    it => it.key.bytes,
  )
  flat_map_same(
    run,
    column => column.get(side).flat_map(it => it.key.bytes),
    key_row(columns, side)[site.from..site.to],
    cell => cell,
  )
}

// Where a site stands: right after a letter, right before it, at an edge of the word, or with one
// letter in between, as the first "u" of "sunqu" is `two_before` its "q".
pub type Position = after | before | at_start | at_end | two_after | two_before
pub Position is Json

pub fn Position.has_letters(self) -> Bool { self is not (:at_start | :at_end) }

// `letter` is a key, and is empty for the edges of a word.
pub data Neighbor { position: Position, letter: Text = "" }

// Saved work and agreements files call it "place", as the form for a rule does.
pub Neighbor is Json { position as "place" }

// Whether the cells `from..to` spell the form, with no empty cell to spare. The form that has no
// letter is an empty cell, or else the point between two cells that aren't empty.
pub spec fn spells(row: [[u8]], from: Int, to: Int, form: [u8]) -> Bool {
  0 <= from <= to <= row.size
    and row[from..to].flat_map(cell => cell) == form
    and if form.size > 0 {
      from < to and row[from].size > 0 and row[to - 1].size > 0
    } else {
      to == from + 1
        or (to == from
          and (from == 0 or row[from - 1].size > 0)
          and (to == row.size or row[to].size > 0))
    }
}

// Whether the site is a run of these rows, and says truly what each has there.
pub spec fn Site.is_in(self, a: [[u8]], b: [[u8]]) -> Bool {
  @to <= a.size
    and @to <= b.size
    and @found.a == a[@from..@to].flat_map(cell => cell)
    and @found.b == b[@from..@to].flat_map(cell => cell)
}

pub spec fn bears_on(forms: Forms, a: [[u8]], b: [[u8]], from: Int, to: Int) -> Bool {
  spells(a, from, to, forms.a)
    or spells(b, from, to, forms.b)
    or (spells(a, from, to, forms.b)
      and to <= b.size
      and b[from..to].flat_map(cell => cell) == forms.a)
}

// Returns every site where version A has `forms.a` or version B has `forms.b`, and every site where
// the versions have the two forms the other way round.
pub fn find_sites(columns: [Forms], forms: Forms) -> List<Site> {
  spec a = row_of(columns, :a)
  spec b = row_of(columns, :b)
  claim every site: Site {
    result.has(site) == (site.is_in(a, b) and bears_on(forms, a, b, site.from, site.to))
  }

  var sites = List<Site>()
  for from in 0..columns.size + 1 {
    invariant every it: Site {
      sites.has(it) == (it.from < from and it.is_in(a, b) and bears_on(forms, a, b, it.from, it.to))
    }

    if site_at(columns, from, :a, forms.a) is some(site) { sites.push(site) }
    if site_at(columns, from, :b, forms.b) is some(site) and not sites.has(site) {
      sites.push(site)
    }

    reversed = site_at(columns, from, :a, forms.b) else continue
    if reversed.found.b == forms.a { sites.push(reversed) }
  }

  sites
}

fn site_at(columns: [Forms], from: Size, side: Side, form: Str) -> Site? {
  claim every to: Size {
    spells(row_of(columns, side), from, to, form) == (result?.to == to)
  }

  claim if result is some(site) {
    site.from == from and site.is_in(row_of(columns, :a), row_of(columns, :b))
  }

  site_of(columns, from, try end_of_form(columns, from, side, form))
}

fn site_of(columns: [Forms], from: Size, to: Size) -> Site {
  claim result.from == from and result.to == to
  claim result.is_in(row_of(columns, :a), row_of(columns, :b))

  run = columns[from..to]
  proof joins_bytes(run.map(it => it.a), row_of(columns, :a)[from..to], cell => cell)
  proof joins_bytes(run.map(it => it.b), row_of(columns, :b)[from..to], cell => cell)
  found = Both { a: run.map(it => it.a).join(""), b: run.map(it => it.b).join("") }
  Site { from, to, found }
}

fn end_of_form(columns: [Forms], from: Size, side: Side, form: Str) -> Size? {
  require from <= columns.size
  spec row = row_of(columns, side)
  claim every to: Size { spells(row, from, to, form) == (result == to) }

  if form.is_empty() {
    if from < columns.size and columns[from].get(side).is_empty() { return from + 1 }

    // The point just after an empty column is the same point, for this version.
    return if from > 0 and columns[from - 1].get(side).is_empty() { none } else { from }
  }

  var rest = form
  for at in from..columns.size {
    invariant row[from..at].flat_map(cell => cell) + rest.bytes == form and rest.size > 0

    prove every to in at + 1..=row.size {
      if spells(row, from, to, form) {
        form.bytes.starts_with(row[from..at].flat_map(cell => cell) + row[at])
      }
    } by {
      // A longer run that spells the form has to begin with what's been read so far.
      passes_through(row, from, at + 1, to, form)
    }

    letters = columns[at].get(side)
    if at == from and letters.is_empty() { return none }
    proof utf8_match(rest, letters, 0)
    rest = try rest.strip_prefix(letters)
    if rest.is_empty() {
      prove spells(row, from, at + 1, form)

      return at + 1
    }
  }

  none
}

// Part of a run that spells a form spells the start of it, and never all of it.
proof fn passes_through(row: [[u8]], from: Int, at: Int, to: Int, form: [u8]) {
  require spells(row, from, to, form) and form.size > 0 and from <= at <= to

  spec start = row[from..at].flat_map(cell => cell)
  claim form.starts_with(start) and (at == to or start.size < form.size)
}

// Returns each run of one version's letters that spells the form.
pub fn find_runs(letters: [Letter], form: Str) -> List<Span> {
  claim every from in 0..letters.size {
    every to in from..=letters.size {
      if spells(letters.map(it => it.key.bytes), from, to, form) { result.has(Span { from, to }) }
    }
  }

  claim every run in result { run.to <= letters.size }
  claim every run in result {
    spells(letters.map(it => it.key.bytes), run.from, run.to, form)
  }

  alone = letters.map(it => Forms { a: it.key, b: it.key })
  prove row_of(alone, :a) == letters.map(it => it.key.bytes)
  var runs = List<Span>()
  for from in 0..letters.size {
    if end_of_form(alone, from, :a, form) is some(to) { runs.push(Span { from, to }) }
  }

  runs
}

// Returns the fewest columns that have all of one version's letters in `span`.
pub fn site_around(columns: [Column], side: Side, span: Span) -> Site {
  proved require span.to <= columns.flat_map(it => it.get(side)).size

  claim result.has_letters(columns, side, span.from, span.to)

  var first: Size = 0, end = columns.size
  while count_letters(columns, first + 1, side) <= span.from {
    invariant letters_before(columns, first, side) <= span.from

    first += 1
  }

  while count_letters(columns, end - 1, side) >= span.to { end -= 1 }

  site_of(spelling_of(columns), first, end)
}

// Whether this is a site of the word, and has all of one version's letters `from..to`.
pub spec fn Site.has_letters(self, columns: [Column], side: Side, from: Int, to: Int) -> Bool {
  opaque

  @is_in(key_row(columns, :a), key_row(columns, :b))
    and letters_before(columns, @from, side) <= from
    and to <= letters_before(columns, @to, side)
}

// Returns a site's neighbors in either version.
pub fn neighbors_of(columns: [Column], site: Site) -> List<Neighbor> {
  claim every it: Neighbor {
    result.has(it) == it.stands_by_columns(columns, site.from, site.to)
  }

  (before, after) = (columns[..site.from], columns[site.to..])
  neighbors_between(before.flat_map(it => it.a), after.flat_map(it => it.a))
    + neighbors_between(before.flat_map(it => it.b), after.flat_map(it => it.b))
}

pub fn neighbors_between(before: [Letter], after: [Letter]) -> List<Neighbor> {
  claim every it: Neighbor { result.has(it) == it.stands_between(before, after) }

  var found = List<Neighbor>()
  found.push(
    if before.last() is some(it) {
      Neighbor { position: :after, letter: it.key }
    } else {
      Neighbor { position: :at_start }
    }
  )
  if before.get(before.size - 2) is some(it) {
    found.push(Neighbor { position: :two_after, letter: it.key })
  }

  found.push(
    if after.first() is some(it) {
      Neighbor { position: :before, letter: it.key }
    } else {
      Neighbor { position: :at_end }
    }
  )
  if after.get(1) is some(it) {
    found.push(Neighbor { position: :two_before, letter: it.key })
  }

  found
}

// Whether this is a neighbor of the site that has these letters before it and after it.
pub spec fn Neighbor.stands_between(self, before: [Letter], after: [Letter]) -> Bool {
  match @position {
    :after => before.size >= 1 and before[before.size - 1].key == @letter
    :two_after => before.size >= 2 and before[before.size - 2].key == @letter
    :at_start => before.size == 0 and @letter == ""
    :before => after.size >= 1 and after[0].key == @letter
    :two_before => after.size >= 2 and after[1].key == @letter
    :at_end => after.size == 0 and @letter == ""
  }
}

pub spec fn Neighbor.stands_by_columns(self, columns: [Column], from: Int, to: Int) -> Bool {
  0 <= from <= to <= columns.size
    and (@stands_between(columns[..from].flat_map(it => it.a), columns[to..].flat_map(it => it.a))
      or @stands_between(columns[..from].flat_map(it => it.b), columns[to..].flat_map(it => it.b)))
}
