// Puts the style sheet into words. The page and the downloaded file are both made from these
// sections, so they can't disagree.
import messages
import ../rules/changes { written_phrase }
import ../rules/choices { Choices, Ruling, side_chosen }
import ../rules/comparison { Comparison }
import ../rules/conventions { Convention, list_conventions }
import ../rules/neighbor_names { neighbors_in_text }
import ../rules/progress { open_differences, open_lookalikes, open_patterns, open_spellings }
import ../rules/settling { settle_story }
import ../rules/shapes { Shape }
import ../rules/sites { Neighbor }
import ../rules/sources { source_of }
import ./wording {
  pattern_name, phrase_or_nothing, neighbor_phrases, quoted, spellings_of, words_or_nothing,
}

table Say                           | text: Literal? {
  conventions                       | `Spelling conventions`
  we_write(form: Text, other: Text) | `We write {form} where others write {other}`
  we_add(form: Text)                | `We write {form} where others leave it out`
  we_omit(other: Text)              | `We leave out {other} where others write it`
  apostrophe(mark: Text)            | `We write the apostrophe as {mark}`
  only_in                           | `Holds only in these words`
  places                            | `Where`
  examples                          | `Examples`
  example(word: Text, other: Text)  | `{word} (also {other})`
  also                              | `Likewise in`
  exceptions                        | `Exceptions`
  words                             | `Word choices`
  word(chosen: Text, other: Text)   | `{chosen}, where the other version has {other}`
  exempt                            | `Words kept as written`
  groups                            | `Groups that count as one letter`
  earlier                           | `Chosen before, with no pattern in this story`
  we_chose(form: Text, other: Text) | `We chose {form} rather than {other} for some earlier words. That sets no rule for this story.`
  open                              | `Still to decide`
}

Say is translated

pub data Detail { key label: Text, text: Text }
pub data Entry { title: Text, details: List<Detail> = [] }
pub data Section { key heading: Text, entries: List<Entry> }

pub fn sections_of(
  found: Comparison,
  choices: Choices,
  groups: [Text],
  shape: Shape,
) -> List<Section> {
  // Where such a choice held was a fact about its own story, and isn't saved.
  earlier = choices.patterns
    .filter(ruling => not found.patterns.any(it => it.forms == ruling.forms))
    .map(ruling => say(:we_chose(quoted(shape.write(ruling.chosen())), quoted(ruling.replaced()))))
  var conventions =
    list_conventions(found, choices, shape: shape).map(it => convention_entry(it, shape))
  if shape.mark is some(mark) {
    conventions.insert(0, Entry { title: say(:apostrophe(quoted("{mark}"))) })
  }

  [
    Section { heading: say(:conventions), entries: conventions },
    plain_section(:words, word_choices(found, choices, shape)),
    plain_section(:exempt, [choices.exempt.values().join(", ")]),
    plain_section(:groups, [groups.join(", ")]),
    plain_section(:earlier, earlier),
    plain_section(:open, open_questions(found, choices, shape)),
  ].filter(section => not section.entries.is_empty())
}

pub fn plain_text(title: Str, sections: [Section]) -> Text {
  var text = "{title}\n"
  for section in sections {
    text.add("\n{section.heading}\n")
    for entry in section.entries {
      text.add("- {entry.title}\n")
      for detail in entry.details { text.add("    {detail.label}: {detail.text}\n") }
    }
  }

  text
}

fn plain_section(heading: Say, lines: [Text]) -> Section {
  Section {
    heading: say(heading),
    entries: lines.filter(it => not it.is_empty()).map(title => Entry { title }),
  }
}

fn rule_of(ruling: Ruling, shape: Shape) -> Text {
  (form, other) = (quoted(shape.write(ruling.chosen())), quoted(ruling.replaced()))
  if ruling.chosen().is_empty() { return say(:we_omit(other)) }
  say(if ruling.replaced().is_empty() { :we_add(form) } else { :we_write(form, other) })
}

fn neighbors_in_shape(neighbors: [Neighbor], shape: Shape) -> Text {
  neighbor_phrases(neighbors.map(it => Neighbor { ..it, letter: shape.write(it.letter) }))
    .join("; ")
}

fn convention_entry(convention: Convention, shape: Shape) -> Entry {
  title = rule_of(convention.ruling, shape)
  if convention.only_in is some(words) {
    text = phrase_or_nothing(words.values().join(", "))
    return Entry { title, details: [Detail { label: say(:only_in), text }] }
  }

  examples = convention.examples.map(it => say(:example(it.word, it.other)))
  details = [
    Detail { label: say(:places), text: neighbors_in_shape(convention.neighbors, shape) },
    Detail { label: say(:examples), text: examples.join(", ") },
    Detail { label: say(:also), text: convention.also.keys().join(", ") },
    Detail { label: say(:exceptions), text: convention.exceptions.keys().join(", ") },
  ]

  Entry { title, details: details.filter(it => not it.text.is_empty()) }
}

fn word_choices(found: Comparison, choices: Choices, shape: Shape) -> List<Text> {
  settled = settle_story(found, choices)
  found.differences
    .filter(it => side_chosen(choices.words, it.forms) is not none)
    .map(difference => {
      passage = found.passages[difference.passages[0]]
      chosen = written_phrase(settled.passages[difference.passages[0]], choices, shape)
      other = passage.tokens.get(source_of(passage, choices).other())
      say(:word(phrase_or_nothing(chosen), words_or_nothing(other)))
    })
}

fn open_questions(found: Comparison, choices: Choices, shape: Shape) -> List<Text> {
  settled = settle_story(found, choices)
  patterns = open_patterns(found, choices).map(it => {
    neighbors = neighbors_in_shape(neighbors_in_text(it, found, choices, settled), shape)
    "{pattern_name(it.forms)}: {neighbors}"
  })

  words = open_differences(found, choices)
    .map(it => "{words_or_nothing(it.tokens.a)} / {words_or_nothing(it.tokens.b)}")
  split = open_spellings(found, choices).map((_, word) => spellings_of(word, shape))
  pairs = open_lookalikes(found, choices).map(it => spellings_of(it.together, shape))
  patterns + words + split + pairs
}
