// A pattern's neighbors come from either version. The style sheet names them as the shared text
// spells them, since that's all that its readers have.
import ./choices { Choices }
import ./columns { Column, spelling_of }
import ./comparison { Comparison }
import ./letters { key_text }
import ./patterns { Evidence, Pattern }
import ./respelling { Exchange }
import ./sides { Side }
import ./sites { Neighbor, Site, find_sites, site_around }
import ./sources { source_of }
import ./spans { Span }
import ./stages { SettledText }

// What the text has for some pasted letters: one letter, or else a form that's named whole.
data Piece { span: Span, key: Text }

// One of a pattern's examples, as the text has it. `site` is among the columns.
data Example { columns: List<Column>, site: Site, source: Side, made: List<Exchange> }

// Returns each way that the examples spell a neighbor. One that none of them has keeps its name.
pub fn neighbors_in_text(
  pattern: Pattern,
  found: Comparison,
  choices: Choices,
  settled: SettledText,
) -> List<Neighbor> {
  // A rule that has neighbors never becomes one that holds anywhere.
  claim result.is_empty() == pattern.neighbors.is_empty()

  examples = pattern.examples.filter_map(it => example_of(it, found, choices, settled))
  named = pattern.neighbors.flat_map(neighbor => {
    ways = examples.filter_map(it => it.name_for(neighbor, found.patterns))
    if ways.is_empty() { List.filled(1, neighbor) } else { ways }
  })

  Set.of(named).keys().sorted_by(neighbor => (Int(neighbor.position), neighbor.letter[..]))
}

// Returns none for an exempt word.
fn example_of(
  evidence: Evidence,
  found: Comparison,
  choices: Choices,
  settled: SettledText,
) -> Example? {
  word = found.words[evidence.word]
  place = settled.passages[word.passage][0]
  if choices.is_exempt(place.token) { return none }
  source = source_of(found.passages[word.passage], choices)
  Example { columns: word.columns, site: evidence.site, source, made: place.exchanges() }
}

// A form counts as one letter, so "two letters after «c»" is "after «cc»" if nothing is between.
fn Example.name_for(self, neighbor: Neighbor, patterns: [Pattern]) -> Neighbor? {
  span = @span_of(neighbor, @source) else @span_of(neighbor, @source.other()) else return none
  own = @letters_of(@site)
  pieces = @pieces(span, patterns).filter(it => it.span != own and not it.key.is_empty())
  is_after = neighbor.position is :after | :two_after
  outward = if is_after {
    pieces.filter(it => it.span.to <= own.from).reversed()
  } else {
    pieces.filter(it => own.to <= it.span.from)
  }

  at = try outward.find_where(it => it.span == span or it.span.overlaps(span))
  letter = outward[at].key
  match (is_after, at) {
    (true, 0) => Neighbor { position: :after, letter }
    (true, _) => Neighbor { position: :two_after, letter }
    (false, 0) => Neighbor { position: :before, letter }
    (false, _) => Neighbor { position: :two_before, letter }
  }
}

fn Example.letters_of(self, site: Site) -> Span { site.span_in(@columns, @source) }

// If this version has the neighbor here, returns the letters that stand for it in the text's word.
fn Example.span_of(self, neighbor: Neighbor, version: Side) -> Span? {
  own = @site.span_in(@columns, version)
  at = match neighbor.position {
    :two_after => own.from - 2
    :after => own.from - 1
    :before => own.to
    :two_before => own.to + 1
    :at_start | :at_end => return none
  }

  if @columns.flat_map(it => it.get(version)).get(at)?.key != neighbor.letter { return none }
  letter = Span { from: at, to: at + 1 }
  if version == @source { letter } else { @letters_of(site_around(@columns, version, letter)) }
}

// Cuts up the text's word. What has been respelled is kept whole first, then the example's own
// letters, then the patterns' forms, and then what stands for the neighbor.
fn Example.pieces(self, neighbor: Span, patterns: [Pattern]) -> List<Piece> {
  letters = @columns.flat_map(it => it.get(@source))
  singles = List.filled_by(letters.size, at => Span { from: at, to: at + 1 })
  var pieces = @made.map(it => Piece { span: it.span, key: it.form })
  for span in [@letters_of(@site)] + @form_spans(patterns) + [neighbor] + singles {
    if pieces.any(it => it.span.overlaps(span)) { continue }
    pieces.push(Piece { span, key: key_text(letters[span.from..span.to]) })
  }

  pieces.sorted_by(it => (it.span.from, it.span.to))
}

// Returns where the word has a form of a pattern: first where the versions exchange the two, and
// then the longest.
fn Example.form_spans(self, patterns: [Pattern]) -> List<Span> {
  spelling = spelling_of(@columns)
  patterns
    .flat_map(pattern => {
      find_sites(spelling, pattern.forms)
        .filter(site => Side.all.any(side => site.found.get(@source) == pattern.forms.get(side)))
        .map(site => (site.found != pattern.forms, @letters_of(site)))
    })
    .filter(((is_unexchanged, span)) => not is_unexchanged or span.size() > 1)
    .sorted_by(((is_unexchanged, span)) => (is_unexchanged, -span.size()))
    .map(((_, span)) => span)
}
