// The third stage of the shared text, which gives one spelling to two words that the teachers have
// answered are one. `lookalikes` finds the pairs to ask about.
import ./choices { Choices }
import ./comparison { Comparison }
import ./groups { split_letters }
import ./letters { key_of }
import ./lookalikes { standing_at, words_of }
import ./places { Place, is_spelled }
import ./respelling { exchanges_between }
import ./sides { Forms }
import ./split_words { is_spelled_so, spellings_by_word }
import ./stages { AfterAnswers, AfterWholeSpellings, all_places }
import ./whole_spellings { with_listed_spelling }

pub fn apply_answers(
  found: Comparison,
  choices: Choices,
  take before: AfterWholeSpellings,
) -> AfterAnswers {
  claim result.passages.size == before.passages.size
  claim every at, places in before.passages {
    result.passages[at].size == places.size and every index, place in places {
      result.passages[at][index] == place
        or follows_answer(result.passages[at][index], place, found, choices, before)
    }
  }

  spellings = answered_spellings(found, choices, before)
  if spellings.is_empty() { return AfterAnswers { passages: take before.passages } }
  passages = before.passages.map(places => places.map(place => {
    with_answered_spelling(place, spellings, found, choices)
  }))

  AfterAnswers { passages }
}

// Whether the teachers have answered that this word is one with another, and it now has the
// spelling at such a difference. An exempt place never does.
pub spec fn follows_answer(
  now: Place,
  was: Place,
  found: Comparison,
  choices: Choices,
  before: AfterWholeSpellings,
) -> Bool {
  now.token == was.token
    and was.token.is_word
    and not choices.is_exempt(was.token)
    and is_answered_for(found.word_of(was.token.key), found, choices, before)
    and any spelling: Text {
      is_at_difference(spelling, found, choices, before)
        and is_spelled(now, spelling, found.groups, found.apostrophes.get(choices.base))
    }
}

// A place that has the spelling already is left as it is, with its offers.
fn with_answered_spelling(
  place: Place,
  spellings: Map<Text, Text>,
  found: Comparison,
  choices: Choices,
) -> Place {
  claim result == place
    or (result.token == place.token
      and place.token.is_word
      and not choices.is_exempt(place.token)
      and spellings.get(found.word_of(place.token.key)) is some(it)
      and is_spelled(result, it, found.groups, found.apostrophes.get(choices.base)))

  if not place.token.is_word { return place }
  spelled = with_listed_spelling(place, spellings, :answer, found, choices)
  if spelled.text == place.text { place } else { spelled }
}

// Returns the key of the spelling that the answers give each word. Each goes by the text as the
// earlier ones left it, which is what its button showed, so where they disagree the latest holds.
fn answered_spellings(
  found: Comparison,
  choices: Choices,
  before: AfterWholeSpellings,
) -> Map<Text, Text> {
  claim are_answered(result, found, choices, before)

  var given = Map<Text, Text>()
  if not choices.answers.any(it => it.is_one_word) { return given }
  places = all_places(before.passages)
  extended = places.filter(place => place.applied().any(offer => offer.needs_press()))
  var spellings = spellings_by_word(found, choices, places)
  for answer in choices.answers {
    invariant are_answered(given, found, choices, before)
    invariant every name, ways in spellings {
      given.has(name) or every key, _ in ways { is_spelled_so(name, key, places, found, choices) }
    }

    if not answer.is_one_word { continue }
    place = before.passages[standing_at(answer, found, choices) else continue][0]
    earlier = if choices.is_exempt(place.token) {
      none
    } else {
      given.get(found.word_of(place.token.key))
    }

    spelling = Text(earlier else key_of(place.text))
    words = words_of(answer.choice.forms, found, spellings)

    // Each of these words is one of this answer's own, or else an earlier answer respelled it.
    prove is_at_difference(spelling, found, choices, before)
    prove every word, _ in words {
      given.has(word) or is_either(word, answer.choice.forms, places, found, choices)
    }

    prove every word: Text {
      if is_either(word, answer.choice.forms, all_places(before.passages), found, choices) {
        is_answered_for(word, found, choices, before)
      }
    }

    prove every word, _ in words {
      not given.has(word) or is_answered_for(word, found, choices, before)
    }

    prove every word, _ in words { is_answered_for(word, found, choices, before) }
    for word, _ in words {
      invariant are_answered(given, found, choices, before)
      invariant every name, ways in spellings {
        given.has(name) or every key, _ in ways { is_spelled_so(name, key, places, found, choices) }
      }

      is_overruled = extended.any(it => {
        answer.extended_since.has(it.token.key)
          and found.word_of(it.token.key) == word
          and would_lose_press(it, spelling, found)
      })

      if is_overruled { continue }
      given[word] = spelling
      spellings[word] = Map.of([spelling], it => (it, it))
    }
  }

  given
}

spec fn are_answered(
  given: Map<Text, Text>,
  found: Comparison,
  choices: Choices,
  before: AfterWholeSpellings,
) -> Bool {
  every word, spelling in given {
    is_answered_for(word, found, choices, before)
      and is_at_difference(spelling, found, choices, before)
  }
}

// Whether an answer that holds says that this word, or one that it's spelled like, is one with
// another.
spec fn is_answered_for(
  word: Text,
  found: Comparison,
  choices: Choices,
  before: AfterWholeSpellings,
) -> Bool {
  opaque

  any answer in choices.answers {
    answer.is_one_word
      and standing_at(answer, found, choices) is not none
      and is_either(word, answer.choice.forms, all_places(before.passages), found, choices)
  }
}

spec fn is_either(
  word: Text,
  forms: Forms,
  places: [Place],
  found: Comparison,
  choices: Choices,
) -> Bool {
  opaque

  word == found.word_of(forms.a)
    or word == found.word_of(forms.b)
    or is_spelled_so(word, forms.a, places, found, choices)
    or is_spelled_so(word, forms.b, places, found, choices)
}

// Whether the text has this spelling at a difference whose words are one.
spec fn is_at_difference(
  spelling: Text,
  found: Comparison,
  choices: Choices,
  before: AfterWholeSpellings,
) -> Bool {
  opaque

  any answer in choices.answers {
    answer.is_one_word
      and standing_at(answer, found, choices) is some(at)
      and before.passages.get(at) is some(places)
      and places.first() is some(place)
      and key_of(place.text) == spelling
  }
}

// Whether the spelling lacks a form that was carried over to this place.
fn would_lose_press(place: Place, spelling: Str, found: Comparison) -> Bool {
  letters = split_letters(spelling, found.groups)
  made = exchanges_between(place.token.letters, letters, found.pattern_forms())
  key_of(place.text) != spelling
    and place.applied().any(offer => offer.needs_press() and not made.has(offer.exchange()))
}
