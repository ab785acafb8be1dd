// The second stage of the shared text, which gives one spelling to each word that has several, if
// the teachers have pressed for that.
import ./choices { Choices }
import ./comparison { Comparison }
import ./letters { key_of }
import ./places { Place, SpellingPress, is_spelled, spell_outright }
import ./split_words { split_words }
import ./stages { AfterChoices, AfterWholeSpellings }

pub fn apply_whole_spellings(
  found: Comparison,
  choices: Choices,
  take before: AfterChoices,
) -> AfterWholeSpellings {
  // Each place is as it was, unless a whole spelling was chosen for its word. It then has that
  // spelling, or keeps its text and is offered no more. An exempt place is as it was even then.
  claim result.passages.size == before.passages.size
  claim every at, places in before.passages {
    result.passages[at].size == places.size and every index, place in places {
      now = result.passages[at][index]
      now == place
        or (now.token == place.token
          and not choices.is_exempt(place.token)
          and any it in choices.spellings {
            found.word_of(it.word) == found.word_of(place.token.key)
              and (now == Place { ..place, loose: [] }
                or is_spelled(now, it.spelling, found.groups, found.apostrophes.get(choices.base)))
          })
    }
  }

  spellings = whole_spellings(found, choices, before)
  if spellings.is_empty() {
    return AfterWholeSpellings { passages: take before.passages }
  }

  passages = before.passages.map(places => places.map(place => {
    with_listed_spelling(place, spellings, :whole_spelling, found, choices)
  }))

  AfterWholeSpellings { passages }
}

// Returns the whole spellings that are in force, by word. One holds only while it's the one that
// would be offered, so it can't outlast or overrule the choices that it came from.
pub fn whole_spellings(
  found: Comparison,
  choices: Choices,
  after_choices: AfterChoices,
) -> Map<Text, Text> {
  claim every name, spelling in result {
    any it in choices.spellings { found.word_of(it.word) == name and it.spelling == spelling }
  }

  var in_force = Map<Text, Text>()
  if choices.spellings.is_empty() { return in_force }
  words = split_words(found, choices, after_choices.passages)
  for pressed in choices.spellings {
    name = found.word_of(pressed.word)
    word = words.get(name) else continue
    if word.is_named(choices) and word.preferred(choices, found.groups) == pressed.spelling {
      in_force[name] = pressed.spelling
    }
  }

  in_force
}

// Gives a place the spelling that's listed for its word, if there's one and it isn't exempt.
pub fn with_listed_spelling(
  place: Place,
  spellings: Map<Text, Text>,
  by: SpellingPress,
  found: Comparison,
  choices: Choices,
) -> Place {
  claim result.token == place.token
  claim if choices.is_exempt(place.token) or not spellings.has(found.word_of(place.token.key)) {
    result == place
  }

  claim result == place
    or result == Place { ..place, loose: [] }
    or (spellings.get(found.word_of(place.token.key)) is some(it)
      and is_spelled(result, it, found.groups, found.apostrophes.get(choices.base)))

  token = place.token
  spelling = spellings.get(found.word_of(token.key)) else return place
  if choices.is_exempt(token) { return place }
  if key_of(place.text) == spelling { return Place { ..place, loose: [] } }
  apostrophe = found.apostrophes.get(choices.base)
  spell_outright(token, spelling, by, found.pattern_forms(), found.groups, apostrophe)
}
