import test_tabs { BrowserTab, css, open_tab }
import ./helpers {
  add_word, agreed_rules, agreed_words, go_to, open_with_words_kept, paste_alone, proposals,
}

with test_tabs

fn downloaded(tab: BrowserTab) -> Text {
  go_to(tab, "Agreements")
  tab.click("Download agreements")
  (tab.downloads().last() else panic("nothing was downloaded")).text()
}

fn open_file(tab: BrowserTab, bytes: [u8]) {
  go_to(tab, "Agreements")
  tab.add_file("agreements.json", "application/json", bytes)
  tab.type(css("input[type=file]"), "agreements.json")
}

test "a colleague's browser gets the agreements and no story, and refuses a garbled file" {
  file = downloaded(open_with_words_kept())
  expect not file.contains("Qusqupi")
  tab = open_tab("/", browser: "colleague")
  open_file(tab, file.bytes)
  tab.click("Replace them")
  go_to(tab, "Texts")
  expect tab.value("Version A") == "" and tab.value("Version B") == ""
  paste_alone(tab, "Qusqupi urqu Quispe muqupi.")
  expect proposals(tab) == ["urqu → orqo", "muqupi → moqopi"]

  before = tab.stored(:local, "work")
  open_file(tab, each("garbled".bytes, [0xd0, 0xcf, 0xff]))
  expect tab.has_text(css("#step [role=alert]"), "can’t be read") and tab.count(css("dialog")) == 0
  expect tab.stored(:local, "work") == before
  expect proposals(tab) == ["urqu → orqo", "muqupi → moqopi"]
}

test "the file has no shape for the apostrophe, and opening one leaves the chosen shape" {
  tab = helpers.open_step("Shared text", a: "t´ika", b: "")
  file = downloaded(tab)
  go_to(tab, "Shared text")
  tab.click("Curly")
  expect downloaded(tab) == file
  open_file(tab, file.bytes)
  tab.click("Replace them")
  expect helpers.copied_text(tab) == "t’ika"
}

test "opening a file asks, replaces just those three, and is undone in one step" {
  file = downloaded(open_with_words_kept())
  tab = open_tab("/", browser: "colleague")
  tab.type("Groups that count as one letter", "hu")
  tab.press("enter")
  add_word(tab, "mayu", "mayo")
  paste_alone(tab, "Mayu Rosa.")
  tab.click("Accept all")
  go_to(tab, "Exempt words")
  tab.click("Rosa")
  own = downloaded(tab)

  open_file(tab, file.bytes)
  tab.click("Cancel")
  expect downloaded(tab) == own
  open_file(tab, file.bytes)
  tab.click("Replace them")
  expect downloaded(tab) == file and helpers.copied_text(tab) == "Mayo Rosa."
  tab.click("Undo")
  expect downloaded(tab) == own and agreed_rules(tab) == [] and agreed_words(tab) == ["mayu: mayo"]
  expect own.contains(`"hu"`) and own.contains("Rosa")
}
