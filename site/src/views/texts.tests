import test_tabs { BrowserTab, css, open_tab, role }
import ./helpers

with test_tabs

test "the texts outlast a reload" {
  tab = open_tab("/")
  tab.type("Version A", "qucha")
  tab.type("Version B", "qocha")
  tab.reload()
  expect tab.value("Version A") == "qucha" and tab.value("Version B") == "qocha"
}

test "a sample fills both versions, and can't replace a story" {
  tab = open_tab("/")
  tab.click("Three or five vowels")
  tab.click("Texts")
  expect tab.value("Version B") == samples.fox_and_condor.b
  expect not tab.is_visible("Three or five vowels")
}

test "starting over asks first and can be undone, and so can a burst of typing" {
  tab = open_tab("/")
  tab.type("Version A", "qu")
  tab.type("Version A", "qucha")
  tab.click("Start over")
  tab.click("Cancel")
  expect tab.value("Version A") == "qucha"
  tab.click("Start over")
  tab.click("Erase")
  expect tab.value("Version A") == ""
  tab.click("Undo")
  expect tab.value("Version A") == "qucha"
  tab.click("Undo")
  expect tab.value("Version A") == "" and tab.is_disabled("Undo")
  tab.click("Redo")
  expect tab.value("Version A") == "qucha"
}

test "two tabs share the work, and one can't undo the other's" {
  (first, second) = (open_tab("/"), open_tab("/"))
  first.type("Version A", "qucha")
  second.type("Version B", "qocha")
  expect first.value("Version B") == "qocha" and second.value("Version A") == "qucha"
  expect first.is_disabled("Undo")
}

test "a dropped file is read, and one that isn't text changes nothing" {
  tab = open_tab("/")
  tab.add_file("story.txt", "text/plain", "ñawpa".bytes)
  tab.add_file("story.doc", "application/msword", [0xd0, 0xcf, 0xff])
  tab.drop_files("Version B", ["story.txt"])
  tab.drop_files("Version B", ["story.doc"])
  expect tab.value("Version B") == "ñawpa"
  expect tab.has_text(role(:alert), "isn’t plain UTF-8 text")
}

test "a group is added once, and what isn't a group is refused" {
  tab = open_tab("/")
  for entry in ["HU", "CH’", "x"] {
    tab.type("Groups that count as one letter", entry)
    tab.press("enter")
  }

  expect tab.count(css(".chip")) == 14 and tab.is_visible("hu")
  expect tab.has_text(role(:alert), "«x» wasn’t added")
}

test "Undo brings back a story that was typed over" {
  tab = helpers.open_step("Patterns")
  helpers.go_to(tab, "Texts")
  tab.type("Version B", "x")
  tab.click("Undo")
  expect tab.value("Version B") == helpers.story_b
}

type Typing = add_letter | paste_line | backspace | type_over | cut_half | come_back

test "however a story is typed, Undo reaches each text that was left, cut or typed over" {
  set_time_limit(120s)
  typings = [each(Typing.all), each(Typing.all)]
  tab = open_tab("/")
  var text = Text(helpers.story_b), kept = List<Text>()
  tab.type("Version A", text)
  for typing in typings {
    if typing is :type_over | :cut_half | :come_back and text.size > 3 { kept.push(text) }
    match typing {
      :add_letter => text.add("a")
      :paste_line => text.add(" Mayu puñun.")
      :backspace => text = Text(text.first_chars(max(text.char_count() - 1, 0)))
      :type_over => text = "x"
      :cut_half => text = Text(text.first_chars(text.char_count() / 2))
      :come_back => for step in ["Patterns", "Texts"] { helpers.go_to(tab, step) }
    }

    if typing != :come_back { tab.type("Version A", text) }
  }

  var reached = Set.of([text])
  while not tab.is_disabled("Undo") {
    tab.click("Undo")
    reached.add(tab.value("Version A"))
  }

  expect kept.filter(it => not reached.has(it)) == []
}

test "going on to the next story asks before it erases this one" {
  tab = helpers.open_step("Texts")
  tab.click("Next story, same choices")
  expect tab.value("Version A") == helpers.story_a
  tab.click("Cancel")
  expect tab.value("Version A") == helpers.story_a
  tab.click("Next story, same choices")
  tab.click("Erase")
  expect tab.value("Version A") == "" and tab.value("Version B") == ""
}

test "no one press on this step loses the story, even once Undo is forgotten" {
  set_time_limit(120s)
  tab = helpers.open_step("Texts")
  buttons = tab.texts(css("#step button")).filter(it => not it.is_blank() and tab.count(it) == 1)
  expect buttons.has("Start over")
  for button in buttons {
    tab.click(button)
    tab.reload()
    expect (button, tab.value("Version A"), tab.value("Version B"))
      == (button, helpers.story_a, helpers.story_b)
  }
}

const with_mana = "Runa mana hamun wasiman. Chay wawa mana mikhun sarata. Huk warma puñun."

fn open_with_mana_chosen() -> BrowserTab {
  tab = helpers.open_step(
    "Word differences",
    a: "Runa hamun wasiman. Chay wawa mikhun sarata. Huk irqi puñun.",
    b: with_mana,
  )
  tab.click("Version B: mana")
  tab.click("Version B: warma")
  tab
}

fn paste_next_pair(tab: BrowserTab) {
  helpers.go_to(tab, "Texts")
  tab.type("Version A", "Wawa mikhun. Chay irqi hamun.")
  tab.type("Version B", "Wawa mana mikhun. Chay warma hamun.")
}

test "a word that was added to one story isn't added to the next" {
  tab = open_with_mana_chosen()
  expect helpers.copied_text(tab) == with_mana
  tab.reload()
  expect helpers.copied_text(tab) == with_mana
  helpers.next_story(tab)
  tab.click("Undo")
  expect helpers.copied_text(tab) == with_mana

  helpers.next_story(tab)
  paste_next_pair(tab)
  expect helpers.copied_text(tab) == "Wawa mikhun. Chay warma hamun."
  expect not helpers.is_decided(tab)
  helpers.go_to(tab, "Word differences")
  tab.click("Version A: (no word)")
  expect helpers.is_decided(tab)
}

test "erasing a story by hand, taking a sample and pasting over it forget no choice" {
  tab = open_with_mana_chosen()
  helpers.go_to(tab, "Texts")
  for box in ["Version A", "Version B"] { tab.type(box, "") }
  tab.click("Three or five vowels")
  paste_next_pair(tab)
  expect helpers.copied_text(tab) == "Wawa mana mikhun. Chay warma hamun."
}

test "the question before the next story says what's forgotten, in either language" {
  tab = open_with_mana_chosen()
  helpers.go_to(tab, "Texts")
  tab.type("Version B", each(with_mana, ""))
  tab.click("Next story, same choices")
  expect tab.has_text(css("dialog"), "words that only one version has will be forgotten")
  tab.click("Cancel")
  tab.click("Castellano")
  tab.click("Otro cuento, mismos acuerdos")
  expect tab.has_text(css("dialog"), "palabras que solo tiene una versión")
}

// Each is a way for one version to have words that the other lacks.
table Extra | plain: Str       | longer: Str {
  inside    | "Runa hamun."    | "Runa mana hamun."
  last      | "Runa hamun."    | "Runa hamun manachu."
  sentence  | "Runa hamun."    | "Ama riychu. Runa hamun."
  capital   | "Hamun runa."    | "Mana hamun runa."
  respelled | "Quchapi puñun." | "Ama ñataq qochapi puñun."
}

test "however one version has more words, the next story asks again, and about nothing else" {
  set_time_limit(120s)
  (extra, side) = (each(Extra.all), each("a", "b"))
  (a, b) = if side == "a" { (extra.longer, extra.plain) } else { (extra.plain, extra.longer) }
  (start_a, start_b) =
    ("Huk irqi wasi manta rin, tuta yaykun.", "Huk warma wasimanta rin, tuta ancha sumaq.")
  tab = helpers.open_step("Texts", a: "{start_a} Tanta. {a}", b: "{start_b} Tanta. {b}")
  helpers.choose_all(tab, "b")
  expect helpers.is_decided(tab)

  // The story that had the choice needn't be the one that's erased.
  helpers.go_to(tab, "Texts")
  if side == "a" { tab.type("Version B", "") }
  helpers.next_story(tab)
  tab.type("Version A", "{start_a} Tanta. {a}")
  tab.type("Version B", "{start_b} Tanta. {b}")
  expect helpers.copied_text(tab) == "{start_b} Tanta. {a}"
  expect tab.is_visible("Still open: 0 patterns and 1 word difference.")
}
