import ./helpers { exempting }
import ./letters { is_capitalized, key_of, usual_groups }
import ./sites { Neighbor }

fn o_beside_q() -> Agreements {
  var agreements = Agreements()
  neighbors: List<Neighbor> = [
    Neighbor { position: :after, letter: "q" },
    Neighbor { position: :before, letter: "q" },
  ]
  agreements.put_rule(Rule { ours: "o", other: "u", neighbors })
  agreements.words["sunqu"] = "sonqo"
  agreements
}

fn proposed(text: Str, agreements: Agreements, choices: Choices = Choices {}) -> List<Text> {
  list_proposals(read_alone(text, usual_groups), choices, agreements)
    .map(it => "{it.was} {it.now} {it.places} {it.rules.size}")
}

test "each word gets one proposal, with its count and the rules behind it" {
  expect proposed("Quwi muqupi SUNQU mayu. quwi puñun.", o_beside_q())
    == ["Quwi Qowi 2 1", "muqupi moqopi 1 1", "SUNQU SONQO 1 0"]
}

test "exempt words, numbers and blobs get no proposal, even if they're agreed words" {
  var agreements = o_beside_q()
  agreements.words["2qu"] = "iskay"
  text = "Qusqupi sunqu 2qu 3qu {"qu".repeat(41)} qu"
  expect proposed(text, agreements, choices: exempting("Qusqu-"))
    == ["sunqu sonqo 1 0", "qu qo 1 1"]
  expect proposed(text, agreements, choices: exempting("sunqu"))
    == ["Qusqupi Qosqopi 1 1", "qu qo 1 1"]
}

test "a press holds at every place, with its capitals and the text's apostrophe" {
  story = read_alone("Qillu, QILLU ‘qillu’ t’ika qillupi.", usual_groups)
  decisions = Map.of(["qillu"], word => (Text(word), Decision { spelling: "q'ello" }))
  places = settle_alone(story, Choices {}, decisions)
  expect joined_text(places, Choices {}, :as_pasted) == "Q’ello, Q’ELLO ‘q’ello’ t’ika qillupi."
  expect pressed_places(places, Choices {}, decisions).map(it => it.text) == ["Q’ello"]
}

test "a pressed spelling keeps its marks, though alone they'd read as a quotation" {
  decisions = Map.of(["qaq"], word => (Text(word), Decision { spelling: "q''aq'" }))
  places = settle_alone(read_alone("qaq", usual_groups), Choices {}, decisions)
  expect joined_text(places, Choices {}, :as_pasted) == "q''aq'"
}

test "with no press, any text is exactly as it was pasted" (text: Text) {
  places = settle_alone(read_alone(text, usual_groups), Choices {}, Map())
  expect joined_text(places, Choices {}, :as_pasted) == text
}

table Word | written: Str {
  lake     | "Qucha"
  lakes    | "quchakuna"
  heart    | "SUNQU"
  hill     | "urqu"
  town     | "Qusqupi"
  yellow   | "q’illu"
  behind   | "qhuqu"
}

test "accepting gives each place what was shown, and changes no other" (
  words: List<(Word, Bool)>,
  exempt: Word,
) {
  story = read_alone(words.map(((it, _)) => it.written).join(", "), usual_groups)
  choices = exempting(exempt.written)
  accepted = list_proposals(story, choices, o_beside_q())
    .filter(it => words.any(((word, is_pressed)) => is_pressed and word.written == it.was))
  decisions = Map.of(accepted, it => (it.word, Decision { spelling: it.spelling }))
  expected = words.map(((word, _)) => {
    Text(accepted.first_where(it => it.was == word.written)?.now else word.written)
  })

  expect joined_text(settle_alone(story, choices, decisions), choices, :as_pasted)
    == expected.join(", ")
  expect accepted.all(it => it.was != exempt.written and key_of(it.now) == it.spelling)
  expect accepted.all(it => is_capitalized(it.now) == is_capitalized(it.was))
}
