import ./agreements { Rule }
import ./letters { usual_groups }
import ./sites { Neighbor, Position }
import ./tokens { split_tokens }

const written = `{"agreements":{"rules":[{"ours":"o","other":"u","places":[{"place":"after","letter":"q"}]}],"words":{"urqu":"orqo"}},"groups":["ch"],"exempt":["Qusqu-"]}`

test "a file is read, and is written with the same names" {
  var agreements = Agreements()
  agreements.put_rule(Rule {
    ours: "o",
    other: "u",
    neighbors: [Neighbor { position: :after, letter: "q" }],
  })

  agreements.words["urqu"] = "orqo"
  file = AgreementsFile { agreements, groups: ["ch"], exempt: ["Qusqu-"] }
  expect read_agreements_file(written) == file and json.encode(file) == written
}

test "what isn't such a file is refused" {
  for text in ["garbled", "", "null", "[]", `{}`, `{"agreements":{},"groups":[]}`, written[..60]] {
    expect read_agreements_file(text) is none
  }
}

test "a file that's damaged in one place is refused whole" {
  (was, now) = each(
    (`"ours":"o"`, `"ours":"u"`),
    (`"ours":"o"`, `"ours":"o o"`),
    (`"rules":[`, `"rules":[{"ours":"u","other":"o"},`),
    (`"rules":[`, `"rules":[{"ours":"O","other":"u"},`),
    (`"places"`, `"palces"`),
    (`"after"`, `"under"`),
    (`"after"`, `"at_end"`),
    (`"letter":"q"`, `"letter":""`),
    (`"orqo"`, `"or qo"`),
    (`"orqo"`, `""`),
    (`"orqo"`, `"orqo","Urqu":"urqo"`),
    (`"ch"`, `"c"`),
  )
  expect written.contains(was) and read_agreements_file(written.replace(was, now)) is none
}

test "any words that a story could have are read back, whichever groups are declared by then" (
  text: Text,
  position: Position,
  has_groups: Bool,
) {
  words = split_tokens("{text} atuq’ Ñawi2 a\u{feff}\u{301}", usual_groups)
    .filter(it => it.is_word)
    .map(it => it.key)
  var agreements = Agreements()
  letter = if position.has_letters() { words[0] } else { Text("") }
  agreements.put_rule(Rule {
    ours: words[0],
    other: "",
    neighbors: [Neighbor { position, letter }],
  })

  agreements.words = Map.of(words, word => (word, words[0]))
  groups: List<Text> = if has_groups { usual_groups } else { [] }
  file = AgreementsFile { agreements, groups, exempt: ["Qusqu-", "Rosa"] }
  expect read_agreements_file(file.text()) == file
}
