// Gathers what the style sheet says about each decided pattern, in the shared text's own words.
import ./choices { Choices, Ruling, side_chosen }
import ./comparison { Comparison, Passage }
import ./offers { Basis, Offer, offers_alone }
import ./places { Place }
import ./sides { Side }
import ./letters { key_of }
import ./lookalikes { lookalikes }
import ./neighbor_names { neighbors_in_text }
import ./patterns { Pattern }
import ./settling { settle_story }
import ./shapes { Shape }
import ./sites { Neighbor }
import ./sources { source_of }
import ./split_words { split_words }
import ./stages { SettledText }
import ./tokens { phrase_of }

const most_examples = 5

// `other` is the word in the version whose form wasn't chosen.
pub data Example { word: Text, other: Text }

pub data Convention {
  ruling: Ruling,
  // A choice that holds word by word has just this, which is all of its words by their keys.
  only_in: Map<Text, Text>? = none,
  neighbors: List<Neighbor> = [],
  examples: List<Example> = [],
  // The words that have the chosen form without the pattern's neighbors.
  also: Set<Text> = Set(),
  // The words that keep the other form, unless their spelling is still to decide.
  exceptions: Set<Text> = Set(),
}

// A contradicted choice has only its list of words. Any other has its pattern's neighbors, as the
// text spells them.
spec fn Convention.is_fair_to(self, pattern: Pattern, found: Comparison, choices: Choices) -> Bool {
  @ruling.forms == pattern.forms
    and if pattern.is_contradicted(@ruling.side) {
      @only_in is not none and @neighbors.is_empty() and @exceptions.is_empty()
    } else {
      @only_in is none
        and @neighbors == neighbors_in_text(pattern, found, choices, settle_story(found, choices))
    }
}

// The text's words are given in `shape`. Forms and neighbors are keys.
pub fn list_conventions(
  found: Comparison,
  choices: Choices,
  shape: Shape = :as_pasted,
) -> List<Convention> {
  claim every it in result {
    choices.patterns.has(it.ruling)
      and any pattern in found.patterns { it.is_fair_to(pattern, found, choices) }
  }

  claim every pattern in found.patterns {
    every ruling in choices.patterns {
      ruling.forms != pattern.forms or any it in result { it.is_fair_to(pattern, found, choices) }
    }
  }

  settled = settle_story(found, choices)
  open_words = Set.of(
    split_words(found, choices, settled.passages).keys()
      + lookalikes(found, choices, settled).flat_map(it => it.words)
  )
  var conventions = found.patterns.filter_map(it => empty_convention(it, found, choices, settled))
  spec begun = conventions
  for index, passage in found.passages {
    invariant keeps_their_kinds(conventions, begun)

    for offer in bearings(passage, source_of(passage, choices), found) {
      invariant keeps_their_kinds(conventions, begun)

      at = conventions.find_where(it => it.ruling.forms == offer.ruling.forms) else continue
      place = settled.passages[index][offer.token]
      standing = standing_of(place, open_words, found, choices)
      list = conventions[at].list_for(offer, place, standing) else continue
      conventions[at].add_word(list, place.written(choices, shape), place, passage)
    }
  }

  conventions
}

// Returns a decided pattern's convention, with no words yet.
fn empty_convention(
  pattern: Pattern,
  found: Comparison,
  choices: Choices,
  settled: SettledText,
) -> Convention? {
  ruling = Ruling { forms: pattern.forms, side: try side_chosen(choices.patterns, pattern.forms) }
  if pattern.holds_word_by_word(ruling.side) {
    return Convention { ruling, only_in: Map<Text, Text>() }
  }

  Convention { ruling, neighbors: neighbors_in_text(pattern, found, choices, settled) }
}

// A word is `open` while the teachers have still to settle its spelling.
type Standing = exempt | open | closed

fn standing_of(
  place: Place,
  open_words: Set<Text>,
  found: Comparison,
  choices: Choices,
) -> Standing {
  if choices.is_exempt(place.token) { return :exempt }
  if open_words.has(found.word_of(place.token.key)) { :open } else { :closed }
}

type WordList = only_in | examples | also | exceptions

// Returns the list that a word belongs in, if any, for the letters that the offer is about.
fn Convention.list_for(self, offer: Offer, place: Place, standing: Standing) -> WordList? {
  // Its offers are about the word that it was. The place that it now follows speaks for it.
  if place.reason is :spelled(:answer, _) { return none }

  // An offer of the other form means that the word was pasted with the chosen one.
  is_taken = place.follows(offer)
  has_chosen_form = (offer.ruling == @ruling) == is_taken
  if @only_in is none { return list_for_rule(has_chosen_form, offer.basis, standing) }

  // A choice that holds word by word has the words that exchange its forms, and those that it was
  // carried over to.
  is_its_word = has_chosen_form and (offer.is_attested() or is_taken)
  if is_its_word and standing != :exempt { :only_in } else { none }
}

table list_for_rule(has_chosen_form: Bool, basis: Basis, standing: Standing) -> WordList? {
  false | _                         | :open              => none
  false | _                         | :closed or :exempt => :exceptions
  true  | :example                  | :open or :closed   => :examples
  true  | :example                  | :exempt            => none
  true  | :beside_example or :stray | _                  => :also
  true  | :exception or :unpaired   | _                  => none
}

fn Convention.add_word(edit self, list: WordList, written: Text, place: Place, passage: Passage) {
  match list {
    :only_in => if edit @only_in is some(words) {
      _ = words.get_or_insert(key_of(place.text), written)
    }
    :examples => {
      other = phrase_of(passage.tokens.get(@ruling.side.other()))
      @add_example(Example { word: written, other })
    }
    :also => @also.add(written)
    :exceptions => @exceptions.add(written)
  }
}

fn Convention.add_example(edit self, example: Example) {
  if @examples.size == most_examples { return }
  (word, other) = (key_of(example.word), key_of(example.other))
  if @examples.any(it => key_of(it.word) == word and key_of(it.other) == other) { return }
  @examples.push(example)
}

// Returns an offer for each site where one version's words have a form of a pattern. Letters that
// no pattern explains can hide a form, so a word that has some is read by itself as well.
fn bearings(passage: Passage, side: Side, found: Comparison) -> List<Offer> {
  offers = passage.offers.get(side)
  if passage.kind != :word_difference or passage.columns.is_empty() { return offers }
  hidden = offers_alone(passage.tokens.get(side), found.patterns, side, found.groups)
    .filter(alone => {
      not offers.any(it => it.is_attested() and it.span.overlaps(alone.span))
        and not offers.any(it => it.ruling == alone.ruling and it.span.from == alone.span.from)
    })

  offers + hidden
}

spec fn keeps_their_kinds(now: [Convention], begun: [Convention]) -> Bool {
  now.size == begun.size and every at, it in now {
    it.ruling == begun[at].ruling
      and it.neighbors == begun[at].neighbors
      and (it.only_in is none) == (begun[at].only_in is none)
      and (it.only_in is none or it.exceptions.is_empty())
  }
}
