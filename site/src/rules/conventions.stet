// Gathers what the style sheet says about each decided pattern, in the shared text's own words.
import ./choices { Choices, Ruling, side_chosen }
import ./comparison { Comparison, Passage }
import ./offers { Offer, offers_alone }
import ./sides { Side }
import ./letters { key_of }
import ./lookalikes { lookalikes }
import ./neighbor_names { neighbors_in_text }
import ./patterns { Pattern }
import ./settling { settle_story }
import ./shapes { Shape }
import ./sites { Neighbor }
import ./sources { source_of }
import ./split_words { split_words }
import ./tokens { phrase_of }

const most_examples = 5

// `other` is the word in the version whose form wasn't chosen.
pub data Example { word: Text, other: Text }

pub data Convention {
  ruling: Ruling,
  // A choice that holds word by word has just this, which is all of its words by their keys.
  only_in: Map<Text, Text>? = none,
  neighbors: List<Neighbor> = [],
  examples: List<Example> = [],
  // The words that have the chosen form without the pattern's neighbors.
  also: Set<Text> = Set(),
  // The words that keep the other form, unless their spelling is still to decide.
  exceptions: Set<Text> = Set(),
}

// A contradicted choice has only its list of words. Any other has its pattern's neighbors, as the
// text spells them.
spec fn Convention.is_fair_to(self, pattern: Pattern, found: Comparison, choices: Choices) -> Bool {
  @ruling.forms == pattern.forms
    and if pattern.is_contradicted(@ruling.side) {
      @only_in is not none and @neighbors.is_empty() and @exceptions.is_empty()
    } else {
      @only_in is none
        and @neighbors == neighbors_in_text(pattern, found, choices, settle_story(found, choices))
    }
}

// The text's words are given in `shape`. Forms and neighbors are keys.
pub fn list_conventions(
  found: Comparison,
  choices: Choices,
  shape: Shape = :as_pasted,
) -> List<Convention> {
  claim every it in result {
    choices.patterns.has(it.ruling)
      and any pattern in found.patterns { it.is_fair_to(pattern, found, choices) }
  }

  claim every pattern in found.patterns {
    every ruling in choices.patterns {
      ruling.forms != pattern.forms or any it in result { it.is_fair_to(pattern, found, choices) }
    }
  }

  settled = settle_story(found, choices)
  open_words = Set.of(
    split_words(found, choices, settled.passages).keys()
      + lookalikes(found, choices, settled).flat_map(it => it.words)
  )
  var conventions = found.patterns.filter_map(pattern => {
    ruling = Ruling { forms: pattern.forms, side: try side_chosen(choices.patterns, pattern.forms) }
    if pattern.holds_word_by_word(ruling.side) {
      return some(Convention { ruling, only_in: Map<Text, Text>() })
    }

    some(Convention { ruling, neighbors: neighbors_in_text(pattern, found, choices, settled) })
  })

  spec begun = conventions
  for index, passage in found.passages {
    invariant keeps_their_kinds(conventions, begun)

    for offer in bearings(passage, source_of(passage, choices), found) {
      invariant keeps_their_kinds(conventions, begun)

      at = conventions.find_where(it => it.ruling.forms == offer.ruling.forms) else continue
      edit convention = conventions[at]
      word = settled.passages[index][offer.token]

      // Its offers are about the word that it was. The place that it now follows speaks for it.
      if word.reason is :spelled(:answer, _) { continue }

      // An offer of the other form means that the word was pasted with the chosen one.
      has_chosen_form = (offer.ruling == convention.ruling) == word.follows(offer)
      is_exempt = choices.is_exempt(word.token)
      written = word.written(choices, shape)
      if edit convention.only_in is some(words) {
        if has_chosen_form and not is_exempt and (offer.is_attested() or word.follows(offer)) {
          _ = words.get_or_insert(key_of(word.text), written)
        }
      } else if not has_chosen_form {
        is_open = open_words.has(found.word_of(word.token.key)) and not is_exempt
        if not is_open { convention.exceptions.add(written) }
      } else if offer.basis is :beside_example | :stray {
        convention.also.add(written)
      } else if offer.basis == :example and not is_exempt {
        other = phrase_of(passage.tokens.get(convention.ruling.side.other()))
        convention.add_example(Example { word: written, other })
      }
    }
  }

  conventions
}

// Returns an offer for each site where one version's words have a form of a pattern. Letters that
// no pattern explains can hide a form, so a word that has some is read by itself as well.
fn bearings(passage: Passage, side: Side, found: Comparison) -> List<Offer> {
  offers = passage.offers.get(side)
  if passage.kind != :word_difference or passage.columns.is_empty() { return offers }
  hidden = offers_alone(passage.tokens.get(side), found.patterns, side, found.groups)
    .filter(alone => {
      not offers.any(it => it.is_attested() and it.span.overlaps(alone.span))
        and not offers.any(it => it.ruling == alone.ruling and it.span.from == alone.span.from)
    })

  offers + hidden
}

spec fn keeps_their_kinds(now: [Convention], begun: [Convention]) -> Bool {
  now.size == begun.size and every at, it in now {
    it.ruling == begun[at].ruling
      and it.neighbors == begun[at].neighbors
      and (it.only_in is none) == (begun[at].only_in is none)
      and (it.only_in is none or it.exceptions.is_empty())
  }
}

fn Convention.add_example(edit self, example: Example) {
  if @examples.size == most_examples { return }
  (word, other) = (key_of(example.word), key_of(example.other))
  if @examples.any(it => key_of(it.word) == word and key_of(it.other) == other) { return }
  @examples.push(example)
}
