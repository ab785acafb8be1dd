import ./letters { usual_groups }
import ./sites { Position }

fn rule(ours: Str, other: Str, position: Position? = none, letter: Str = "") -> Rule {
  Rule {
    ours,
    other,
    neighbors: if position is some(it) { [Neighbor { position: it, letter }] } else { [] },
  }
}

fn spelled(words: Str, rules: [Rule]) -> Text {
  words.words().list().map(word => by_rules(word, rules, usual_groups).spelling).join(" ")
}

test "each kind of position is judged by whole letters" {
  expect spelled("ukuku", [rule("o", "u")]) == "okoko"
  expect spelled("ukuku", [rule("o", "u", :at_start)]) == "okuku"
  expect spelled("ukuku", [rule("o", "u", :at_end)]) == "ukuko"
  expect spelled("huchu uqu qhu", [rule("o", "u", :after, "h")]) == "hochu uqu qhu"
  expect spelled("uqu uqhu", [rule("o", "u", :before, "q")]) == "oqu uqhu"
  expect spelled("qllu qu qaau", [rule("o", "u", :two_after, "q")]) == "qllo qu qaau"
  expect spelled("ullqi uq sunqu", [rule("o", "u", :two_before, "q")]) == "ollqi uq sonqu"
}

test "a neighbor may be several letters" {
  expect spelled("chakranchik", [rule("s", "k", :two_after, "ch")]) == "chasranchis"
  expect spelled("chakranchik", [rule("s", "k", :after, "nchi")]) == "chakranchis"
  expect spelled("chakranchik", [rule("s", "k", :after, "hi")]) == "chakranchik"
}

test "neighbors are judged once more in the word as respelled, and no third time" {
  rules = [rule("cc", "q"), rule("o", "u", :after, "cc"), rule("j", "h")]
  expect spelled("qucha hatun qhipa ccori", rules) == "ccocha jatun qhipa ccori"
  expect spelled("quy", rules + [rule("i", "y", :after, "o")]) == "ccoy"
  expect by_rules("qucha", rules, usual_groups).rules == rules[..2]
}

test "a neighbor that the word had as pasted counts, though another rule takes it away" {
  expect spelled("qu", [rule("cc", "q"), rule("o", "u", :after, "q")]) == "cco"
}

test "no letter changes twice" {
  expect spelled("ie", [rule("e", "i"), rule("a", "e")]) == "ea"
}

test "a rule leaves letters that already spell our form" {
  expect spelled("cori ccori", [rule("cc", "c")]) == "ccori ccori"
  expect spelled("cori ccori", [rule("c", "cc")]) == "cori cori"
  expect spelled("uasi huasi", [rule("hu", "u")]) == "huasi huasi"
  expect spelled("atun hatun", [rule("h", "", :at_start)]) == "hatun hatun"
  expect spelled("pa pas", [rule("s", "", :at_end)]) == "pas pas"
}

test "a group that a new letter has made isn't split by the second look" {
  expect spelled("zhu", [rule("s", "z"), rule("j", "h", :after, "s")]) == "shu"
}

test "a letter is added once where another was dropped" {
  expect spelled("aha", [rule("", "h"), rule("y", "", :after, "a")]) == "ayay"
  expect spelled("kha", [rule("", "kh"), rule("y", "", :at_start)]) == "ya"
  expect spelled("ahi", [rule("", "h"), rule("e", "i"), rule("y", "", :before, "e")]) == "aye"
}

test "of two changes that overlap, the first is made, or the longer, or the earlier rule's" {
  expect spelled("hua", [rule("o", "ua"), rule("w", "hu")]) == "wa"
  expect spelled("hua", [rule("j", "h"), rule("w", "hu")]) == "wa"
  expect spelled("ka", [rule("c", "k"), rule("qu", "k")]) == "ca"
  expect spelled("urqu", [rule("o", "u"), rule("h", "", :at_start)]) == "horqo"
}

test "rules never leave less than a word" {
  expect spelled("h hatun h'a", [rule("", "h")]) == "h atun h'a"
}

test "rules leave a word that seems to hold a quotation when it's read by itself" {
  expect spelled("q''aq' q''aq q'aq'", [rule("q", "q'")]) == "q''aq' q'aq qaq"
}

test "an agreed word outranks every rule" {
  var agreements = Agreements()
  agreements.put_rule(rule("o", "u"))
  agreements.words["quispe"] = "quispe"
  agreements.words["urqu"] = "orqu"
  expect ["quispe", "urqu", "urquman"].map(
    it => agreed_spelling(it, agreements, usual_groups).spelling
  ) == ["quispe", "orqu", "orqoman"]
}

// No two of these make a group, so a word's letters are the ones that were drawn.
type Sound = a | u | q | ch | qh
data Drawn { ours: Sound, other: Sound, position: Position?, letter: Sound }

fn Drawn.fits(self, word: [Sound], at: Int) -> Bool {
  word[at] == @other and match @position {
    none => true
    some(:at_start) => at == 0
    some(:at_end) => at == word.size - 1
    some(:after) => word.get(at - 1) == @letter
    some(:two_after) => word.get(at - 2) == @letter
    some(:before) => word.get(at + 1) == @letter
    some(:two_before) => word.get(at + 2) == @letter
  }
}

test "rules of one letter a side match a plain model" (word: List<Sound>, all: List<Drawn>) {
  drawn = all.filter(it => it.ours != it.other)
  look = List.filled_by(word.size, at => drawn.first_where(it => it.fits(word, at))?.ours)
  once = List.filled_by(word.size, at => look[at] else word[at])
  twice = List.filled_by(
    word.size,
    at => look[at] else drawn.first_where(it => it.fits(once, at))?.ours else word[at],
  )
  rules = drawn.map(it => rule(it.ours.name, it.other.name, it.position, it.letter.name))
  expect by_rules(word.map(it => it.name).join(""), rules, usual_groups).spelling
    == twice.map(it => it.name).join("")
}

// Each is one syllable in two conventions, where the first has forms of two letters.
table Syllable | ours: Str | other: Str {
  wa           | "hua"     | "wa"
  stressed     | "huá"     | "wá"
  ki           | "qui"     | "ki"
  qa           | "cca"     | "qa"
  sha          | "tsa"     | "xa"
  ha           | "ja"      | "ha"
  sa           | "za"      | "sa"
  ma           | "ma"      | "ma"
}

// A word of over 80 letters gets no proposal.
type Mixed = List<(Syllable, Bool)> where it.size <= 26
type Group = hu | qu | cc | ts

const agreed_rules: List<Rule> = [
  rule("hu", "w"), rule("qu", "k"), rule("cc", "q"), rule("ts", "x"), rule("j", "h"),
  rule("z", "s"),
]

// None of these has a letter to change, but in the forms of those.
const idle_rules: List<Rule> = [
  rule("k", "c"), rule("o", "u"), rule("", "t"), rule("y", "", :after, "t"), rule("wi", "ui"),
  rule("ju", "hu"),
]

test "whichever way each syllable was pasted, the rules give our spelling of it" (
  word: Mixed,
  groups: Set<Group>,
  is_reversed: Bool,
) {
  rules = if is_reversed {
    (agreed_rules + idle_rules).reversed()
  } else {
    agreed_rules + idle_rules
  }

  pasted = word.map(((it, is_ours)) => Text(if is_ours { it.ours } else { it.other })).join("")
  expect by_rules(pasted, rules, groups.keys().map(it => Text(it.name))).spelling
    == word.map(((it, _)) => Text(it.ours)).join("")
}
