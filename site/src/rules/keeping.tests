import ./choices { Answer, Ruling }
import ./comparison { compare }
import ./helpers {
  call_pairs_different, choosing_each, compared, press_whole_spellings, ruling, take_offers,
}
import ./letters { usual_groups }
import ./proposals { Decision, settle_alone }
import ./progress { is_all_decided }
import ./sides { Both, Side }
import ./sites { Neighbor }

// Decides each pattern and word difference by `pick`, and then settles whatever is left.
fn finishing(
  found: Comparison,
  pick: readonly fn(Both<Text>) -> Side,
  exempt: [Text] = [],
) -> Choices {
  var choices = choosing_each(found, (_, forms) => pick(forms), (_, forms) => pick(forms))
  for entry in exempt { choices.add_exempt(entry) }
  press_whole_spellings(edit choices, found)
  call_pairs_different(edit choices, found)
  expect is_all_decided(found, choices)
  choices
}

fn kept_from(
  a: Str,
  b: Str,
  side: Side,
  before: Agreements = Agreements(),
  exempt: [Text] = [],
) -> Agreements {
  found = compared(a, b)
  choices = finishing(found, _ => side, exempt: exempt)
  keep(before, finished_from_two(found, choices, :as_pasted), choices, usual_groups)
}

fn words_of(agreements: Agreements) -> List<Text> {
  agreements.words.map((pasted, ours) => "{pasted}: {ours}").sorted()
}

const three = "Qucha quri qusa atuq sutiyuq sunqu mayu tuta runa."
const five = "Qocha qori qosa atoq sutiyoq sonqo mayu tuta runa."

test "a story gives its rules, and the words that those would miss, from either side" {
  kept = kept_from(three, five, :b)
  neighbors: List<Neighbor> = [
    Neighbor { position: :after, letter: "q" },
    Neighbor { position: :before, letter: "q" },
  ]
  expect kept.rules == [Rule { ours: "o", other: "u", neighbors }]
  expect words_of(kept) == ["sunqu: sonqo"] and kept_from(five, three, :a) == kept
}

test "a rule that's there keeps its neighbors, and the words make up for them" {
  var before = Agreements()
  before.put_rule(Rule { ours: "o", other: "u", neighbors: [Neighbor { position: :at_end }] })
  kept = kept_from(three, five, :b, before: before)
  expect kept.rules == before.rules and list_overruled(before, kept) == []
  expect words_of(kept) == [
    "atuq: atoq", "mayu: mayu", "qucha: qocha", "quri: qori", "qusa: qosa", "sunqu: sonqo",
    "sutiyuq: sutiyoq",
  ]
}

test "a reversed rule and a changed word are listed, and other words stay" {
  var before = kept_from(three, five, :b)
  before.words["urqu"] = "orqo"
  kept = kept_from(three, five, :a, before: before)
  expect words_of(kept) == ["sonqo: sunqu", "sunqu: sunqu", "urqu: orqo"]
  expect list_overruled(before, kept)
    == [:rule(before.rules[0], kept.rules[0]), :word("sunqu", "sonqo", "sunqu")]
}

test "exempt places and numbers are left out" {
  var before = Agreements()
  before.words["quispe"] = "qespe"
  kept = kept_from("{three} Quispe 2qu", "{five} Quispe 2qu", :b, before: before, exempt: [
    "Quispe", "sonqo",
  ])
  expect words_of(kept) == ["quispe: qespe"]
}

test "every spelling that the story links to a word leads to the text's" {
  kept = kept_from("{three} Chay sunqu.", "{five} Chay sonqu.", :b)
  for spelling in ["sunqu", "sonqu", "sonqo"] {
    expect agreed_spelling(spelling, kept, usual_groups).spelling == "sonqo"
  }
}

test "the word that wasn't chosen is kept only if the two were called one" {
  found =
    compare(Both { a: each("kata mayu kata", "kata mayu tuta"), b: "qata mayu tuta" }, usual_groups)
  choice = ruling("kata", "qata", :b)
  is_one_word = each(true, false)
  var choices = finishing(found, forms => if forms == choice.forms { :b } else { :a })
  choices.answers = [Answer { choice, is_one_word }]
  kept = keep(Agreements(), finished_from_two(found, choices, :as_pasted), choices, usual_groups)
  expect kept.words.get("kata") == if is_one_word { some("qata") } else { none }
}

test "a word that a press has left no letter of isn't kept" {
  found = compared("hatun hina mayu tuta. H", "atun ina mayu tuta.")
  var choices =
    finishing(found, forms => if found.patterns.any(it => it.forms == forms) { :b } else { :a })
  choices.words = choices.words.map(it => Ruling { ..it, side: :a })
  take_offers(edit choices, found)
  finished = finished_from_two(found, choices, :as_pasted)
  expect finished.text == "atun ina mayu tuta. "
  expect words_of(keep(Agreements(), finished, choices, usual_groups)) == []
}

const mirrored = Both<Text> {
  a: "quri qusa qucha tanta pampa atoq takoq yachoq mayu tuta runa",
  b: "qori qosa qocha tanta pampa atuq takuq yachuq mayu tuta runa",
}

test "two conventions that write the same form make one rule, with the neighbors of both" {
  found = compare(mirrored, usual_groups)
  choices = finishing(found, forms => if forms.a == "o" { :a } else { :b })
  sheet = list_conventions(found, choices)
  kept = keep(Agreements(), finished_from_two(found, choices, :as_pasted), choices, usual_groups)
  expect sheet.size == 2 and kept.rules.size == 1
  expect kept.rules[0].neighbors == Set.of(sheet.flat_map(it => it.neighbors)).keys()
}

test "two conventions that go opposite ways make one rule, which keeping again leaves" {
  kept = kept_from(mirrored.a, mirrored.b, :b)
  expect kept.rules.size == 1 and kept_from(mirrored.a, mirrored.b, :b, before: kept) == kept
}

test "a spelling that the text has stays, though it was also pasted for another word" {
  decisions = Map.of(
    [("kata", "qata"), ("qata", "cata")],
    ((word, spelling)) => (Text(word), Decision { spelling }),
  )
  places = settle_alone(read_alone("kata qata", usual_groups), Choices {}, decisions)
  kept =
    keep(Agreements(), finished_from_one(places, Choices {}, :as_pasted), Choices {}, usual_groups)
  expect words_of(kept) == ["kata: qata"]
}

table Syllable | a: Str | b: Str {
  qu           | "qu"   | "cco"
  qi           | "q'i"  | "q’e"
  wa           | "wa"   | "hua"
  ha           | "ha"   | "a"
  uq           | "uq"   | "oq"
  so           | "so"   | "su"
  ta           | "ta"   | "taa"
  na           | "na"   | "na"
}

test "however a story was decided, its kept text gets no proposal, and keeping again does nothing" (
  story: List<(Syllable, Syllable, Bool)>,
  picks: Set<Syllable>,
  earlier: List<(Syllable, Syllable)>,
  exempt: Syllable?,
) {
  set_time_limit(120s)
  texts = Both {
    a: story.map(((x, y, _)) => "{x.a}n{y.a}").join(" "),
    b: story.map(((x, y, slips)) => "{x.b}n{if slips { y.a } else { y.b }}").join(" "),
  }

  var before = Agreements()
  for (x, y) in earlier {
    if x != y { before.put_rule(Rule { ours: x.a, other: y.a }) }
    before.words["{x.a}n{y.a}"] = "{y.a}n{x.a}"
  }

  found = compare(texts, usual_groups)
  choices = finishing(
    found,
    forms => if picks.any(it => it.a.contains(forms.a)) { :a } else { :b },
    exempt: if exempt is some(it) { ["{it.a}-"] } else { [] },
  )
  finished = finished_from_two(found, choices, :as_pasted)
  kept = keep(before, finished, choices, usual_groups)
  expect keep(before, finished_from_two(found, choices, :curly), choices, usual_groups) == kept
  expect list_proposals(read_alone(finished.text, usual_groups), choices, kept) == []
  expect keep(kept, finished, choices, usual_groups) == kept

  // Each word as it was pasted is led to the text's spelling, or is itself in the text.
  places = all_places(settle_story(found, choices).passages)
  for place in places.filter(it => it.token.is_word and not choices.is_exempt(it.token)) {
    expect agreed_spelling(place.token.key, kept, usual_groups).spelling == key_of(place.text)
      or places.any(it => key_of(it.text) == place.token.key)
  }
}
