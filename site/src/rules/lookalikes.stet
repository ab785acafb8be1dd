// Two words that differ in letters that no pattern explains may be one word, as "qullqi" and
// "qolqe" are, or two, as "kata" and "qata" are. If the text has both, the teachers are asked.
import ./choices { Answer, Choices, Ruling, side_chosen }
import ./comparison { Comparison, Passage }
import ./letters { key_of, split_letters }
import ./respelling { exchanges_between }
import ./settling { Settled, has_exempt, source_of }
import ./split_words { SplitWord, patterns_by_word, spellings_by_word }

// The two words of a settled difference, which the text has both of and spells differently.
pub data Lookalikes {
  key choice: Ruling,
  // How the text spells the chosen word at that difference.
  spelling: Text,
  // The keys that `Comparison.word_of` gives for their places.
  words: List<Text>,
  // Their spellings and their patterns, taken together.
  together: SplitWord,
}

// Returns those that the teachers haven't called different words.
pub fn lookalikes(found: Comparison, choices: Choices, story: [List<Settled>]) -> List<Lookalikes> {
  spellings = spellings_by_word(found, choices, story.flat_map(settled => settled))
  patterns = patterns_by_word(found, choices, story)
  found.differences.filter_map(difference => {
    at = difference.passages[0]
    choice = try choice_at(found.passages[at], choices)
    if choices.answers.any(it => it.choice == choice and not it.is_one_word) { return none }
    sides = choice.forms.map(key => words_for(key, found, spellings))
    if sides.a.is_empty() or sides.b.is_empty() { return none }

    var words = List<Text>(), together = SplitWord { spellings: Map(), patterns: Set() }
    for word, ways in spellings {
      if not sides.a.has(word) and not sides.b.has(word) { continue }
      words.push(word)
      for key, written in ways { _ = together.spellings.get_or_insert(key, written) }
      for forms in patterns.get(word) else Set() { together.patterns.add(forms) }
    }

    // If other pairings have made them one word, `split_words` has it.
    if words.size == 1 or together.spellings.size == 1 { return none }
    some(Lookalikes { choice, spelling: story[at][0].text, words, together })
  })
}

// Returns the key of the spelling that the answers give each word. Each goes by the text as the
// earlier ones left it, which is what its button showed, so where they disagree the latest holds.
pub fn answered_spellings(
  found: Comparison,
  choices: Choices,
  story: [List<Settled>],
) -> Map<Text, Text> {
  var given = Map<Text, Text>()
  if not choices.answers.any(it => it.is_one_word) { return given }
  places = story.flat_map(settled => settled)
  extended = places.filter(place => place.applied.any(offer => offer.needs_press()))
  var spellings = spellings_by_word(found, choices, places)
  for answer in choices.answers {
    if not answer.is_one_word { continue }
    place = story[standing_at(answer, found, choices) else continue][0]
    earlier = if choices.is_exempt(place.token) {
      none
    } else {
      given.get(found.word_of(place.token.key))
    }

    spelling = Text(earlier else key_of(place.text))
    forms = answer.choice.forms
    for word in words_for(forms.a, found, spellings) + words_for(forms.b, found, spellings) {
      is_overruled = extended.any(it => {
        answer.extended_since.has(it.token.key)
          and found.word_of(it.token.key) == word
          and would_lose_press(it, spelling, found.groups)
      })

      if is_overruled { continue }
      given[word] = spelling
      spellings[word] = Map.of([spelling], it => (it, it))
    }
  }

  given
}

// Whether the spelling lacks a form that was carried over to this place.
fn would_lose_press(place: Settled, spelling: Str, groups: [Text]) -> Bool {
  made = exchanges_between(place.token.letters, split_letters(spelling, groups))
  key_of(place.text) != spelling
    and place.applied.any(offer => offer.needs_press() and not made.has(offer.exchange()))
}

// Returns the first passage of the answer's difference, if this story has it and its choice stands.
pub fn standing_at(answer: Answer, found: Comparison, choices: Choices) -> Int? {
  at = (try found.differences.first_where(it => it.forms == answer.choice.forms)).passages[0]
  if choice_at(found.passages[at], choices) == answer.choice { at } else { none }
}

// Returns the word that a choice or an exemption has settled on, unless it's different wording.
fn choice_at(passage: Passage, choices: Choices) -> Ruling? {
  is_settled = side_chosen(choices.words, passage.forms) is not none
    or has_exempt(passage, choices.base, choices)
  if passage.columns.is_empty() or not is_settled { return none }
  Ruling { forms: passage.forms, side: source_of(passage, choices) }
}

// Returns the word that was pasted with this key, and any that has come to be spelled like it.
fn words_for(key: Text, found: Comparison, spellings: Map<Text, Map<Text, Text>>) -> List<Text> {
  pasted = found.word_of(key)
  spellings.filter((word, ways) => word == pasted or ways.has(key)).keys()
}
