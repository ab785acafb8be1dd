import test_tabs { css }
import ./helpers { copied_text, exempt, go_to, open_step }

with test_tabs

test "only true differences are listed, each in its sentence" {
  tab = open_step("Word differences")
  expect tab.texts(css(".difference h3")) == ["Different wording", "Only in Version B"]
  expect tab.texts(css(".chooser [lang]")) == ["irqi", "wawa", "(no word)", "sumaq"]
  expect tab.texts(css(".context [lang]"))[1] == "mayu. Rosa Quispe wawa tomita munan. Qocha"
}

test "a chosen word goes into the text" {
  tab = open_step("Word differences")
  tab.click("Version B: wawa")
  tab.click("Version B: sumaq")
  expect copied_text(tab)
    == "Qusqupi qucha, quri, mayu. Rosa Quispe wawa tumita munan.\nQucha sumaq puñun."
}

test "a difference that's repeated is decided once" {
  tab = open_step("Word differences", a: "Irqi puñun, irqi mikhun.", b: "Wawa puñun, wawa mikhun.")
  expect tab.texts(css(".badge")) == ["2 times"]
  tab.click("Version B: Wawa")
  expect copied_text(tab) == "Wawa puñun, wawa mikhun."
}

test "exempting a word overrides an earlier choice to replace it, and the card says so" {
  tab = open_step("Word differences")
  tab.click("Version B: wawa")
  exempt(tab, "irqi")
  go_to(tab, "Word differences")
  expect tab.is_visible("This stays as in Version A, which has an exempt word here.")
  expect copied_text(tab).contains("Quispe irqi tumita")
}

test "versions that differ only in spelling have no word differences" {
  tab = open_step("Word differences", a: "qucha quri", b: "qocha qori")
  expect tab.has_text(css(".empty"), "no word differences")
}

test "a word that one press adds to two sentences is shown in both" {
  tab = open_step(
    "Word differences",
    a: "Runa hamun wasiman. Chay wawa mikhun sarata. Huk irqi puñun.",
    b: "Runa mana hamun wasiman. Chay wawa mana mikhun sarata. Huk warma puñun.",
  )
  expect tab.texts(css("article:nth-of-type(1) .context [lang]")) == [
    "Runa hamun wasiman. Chay",
    "Runa mana hamun wasiman. Chay",
    "wasiman. Chay wawa mikhun sarata. Huk",
    "wasiman. Chay wawa mana mikhun sarata. Huk",
  ]
}

test "a card shows every place that its press changes: the first six, and the rest on request" {
  set_time_limit(120s)
  (count, word) = (each(1, 6, 7, 9), each("", "irqi "))
  tab = open_step(
    "Word differences",
    a: List.filled_by(count, at => "Chay runa {at} {word}hamun wasinman tutapi.").join(" "),
    b: List.filled_by(count, at => "Chay runa {at} mana hamun wasinman tutapi.").join(" "),
  )
  expect tab.count(css(".context")) == 2 * min(count, 6)
  expect tab.is_visible("Show all {count}") == (count > 6)
  if count > 6 { tab.click("Show all {count}") }
  tab.click("Version B: mana")
  shown = tab.texts(css(".context.side-b [lang]"))
  expect shown.size == count and every at, it in shown { it.contains("{at} mana hamun") }
  if count > 6 { tab.click("Show fewer") }
  expect tab.count(css(".context")) == 2 * min(count, 6)
  expect copied_text(tab).words().list().count(it => it == "mana") == count
}

// A declared "cc" takes the c of "chu" in the last of these.
fn own_differences(groups: Str) -> List<Text> {
  usual: List<Text> = ["ukhupi", "ucupi", "kisum", "quesom", "Wayra", "Huaira"]
  if groups.contains("cc") { usual + ["waqaychikchu", "huaccaychicchu"] } else { usual }
}

test "a short word that differs only by patterns is one word, and is named if it has two spellings" {
  set_time_limit(120s)
  groups = each("", "hu cc")
  tab = helpers.open_spanish_sample(
    a: "Huk qawaq hamun. Chay qawaq puñun.",
    b: "Juc ccahuacc jamun. Chay qawaq puñun.",
    groups: groups,
  )
  helpers.choose_all(tab, "b")
  expect tab.texts(css(".chooser [lang]")) == own_differences(groups)
  expect not helpers.is_decided(tab)
  expect tab.texts(css(".split-words li > span")) == ["ccahuacc / qawaq"]
  tab.click("Use «ccahuacc» throughout")
  expect copied_text(tab).ends_with("Juc ccahuacc jamun. Chay ccahuacc puñun.")
  expect helpers.is_decided(tab)
}

test "short words, and a doubled letter, follow the patterns" {
  set_time_limit(120s)
  line = "Chay huaccacc, chay ccocc, chay Atocccca."
  groups = each("", "hu cc")
  tab = helpers.open_spanish_sample(
    a: "Chay waqaq, chay quq, chay Atuqqa.",
    b: line,
    groups: groups,
  )
  go_to(tab, "Word differences")
  expect tab.texts(css(".chooser [lang]")) == own_differences(groups)
  helpers.choose_all(tab, "b", steps: ["Patterns"])
  expect copied_text(tab).ends_with(line)
}

test "adding or dropping a word at the end of a paragraph keeps the break" {
  (a, b, choice, expected) = each(
    (
      "Atuq risqa.\n\nWasi hatun.",
      "Atuq risqa chayman. Wasi hatun.",
      "chayman",
      "Atuq risqa chayman.\n\nWasi hatun.",
    ),
    (
      "Atuq risqa chayman.\n\nWasi hatun.",
      "Atuq risqa. Wasi hatun.",
      "(no word)",
      "Atuq risqa.\n\nWasi hatun.",
    ),
  )
  tab = open_step("Word differences", a: a, b: b)
  tab.click("Version B: {choice}")
  expect copied_text(tab) == expected
}
