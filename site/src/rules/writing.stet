// Writes out the shared text, as it's copied and downloaded.
import ./choices { Choices }
import ./comparison { Comparison, compare }
import ./joining { joins_groups }
import ./places { Place }
import ./settling { settle_story }
import ./shapes { Shape, differs_only_in_shape }
import ./sides { Both, Side }
import ./stages { all_places }

// The places may be those of a story with one version or two.
pub fn joined_text(places: [Place], choices: Choices, shape: Shape) -> Text {
  claim result == places.flat_map(place => place.written(choices, shape).bytes)
  claim if shape == :as_pasted { result == bytes_of(places) }

  // Choosing a shape changes nothing in the text but the shape of apostrophes.
  claim differs_only_in_shape(result, bytes_of(places))

  var text = ""
  for done, place in places {
    // Each place is whole characters, so the two texts line up as their places do.
    invariant is_utf8(bytes_of(places[..done]))
    invariant differs_only_in_shape(text, bytes_of(places[..done]))

    proof utf8_join(bytes_of(places[..done]), place.text)
    text.add(place.written(choices, shape))
  }

  text
}

pub fn shared_text(comparison: Comparison, choices: Choices, shape: Shape = :as_pasted) -> Text {
  // With no choices, it's the starting version, to the letter.
  claim if has_no_choices(choices) and shape == :as_pasted {
    result == comparison.pasted(choices.base)
  }

  // It's made of the very places that the other claims are about.
  spec places = all_places(settle_story(comparison, choices).passages)
  claim result == places.flat_map(place => place.written(choices, shape).bytes)
  claim if shape == :as_pasted { result == bytes_of(places) }
  claim differs_only_in_shape(result, bytes_of(places))

  settled = settle_story(comparison, choices)
  proof if has_no_choices(choices) { reads_as_pasted(settled.passages, comparison, choices.base) }
  joined_text(all_places(settled.passages), choices, shape)
}

pub proof fn nothing_changes_without_a_choice(texts: Both<Text>, groups: [Text], choices: Choices) {
  require has_no_choices(choices)

  claim if compare(texts, groups) returns found and shared_text(found, choices) returns text {
    text == texts.get(choices.base)
  }
}

spec fn has_no_choices(choices: Choices) -> Bool {
  choices.patterns.is_empty()
    and choices.words.is_empty()
    and choices.exempt.is_empty()
    and choices.spellings.is_empty()
}

spec fn bytes_of(places: [Place]) -> [u8] { places.flat_map(place => place.text.bytes) }

proof fn reads_as_pasted(passages: [List<Place>], found: Comparison, side: Side) {
  require passages.size == found.passages.size
  require every at, passage in found.passages {
    passages[at].map(it => it.text) == passage.tokens.get(side).map(it => it.text)
  }

  claim bytes_of(all_places(passages)) == found.pasted(side)

  spec pasted = found.passages.map(passage => passage.tokens.get(side))
  prove every at, tokens in pasted {
    bytes_of(passages[at]) == tokens.flat_map(it => it.text.bytes)
  } by {
    flat_map_same(passages[at], it => it.text.bytes, tokens, it => it.text.bytes)
  }

  joins_groups(passages, it => bytes_of(it), it => it, it => it.text.bytes)
  flat_map_same(
    passages,
    it => bytes_of(it),
    pasted,
    tokens => tokens.flat_map(it => it.text.bytes),
  )
  joins_groups(
    pasted,
    tokens => tokens.flat_map(it => it.text.bytes),
    it => it,
    it => it.text.bytes,
  )
  flat_map_same(pasted, it => it, found.passages, it => it.tokens.get(side))
}
