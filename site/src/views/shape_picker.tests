import test_tabs { BrowserTab, css, open_tab }
import ./helpers {
  add_word, choose_word, copied_text, exempt, flowers, go_to, is_decided, open_step, open_warm_lake,
  paste_alone, presses, proposals, type_spelling,
}

with test_tabs

fn chosen(tab: BrowserTab) -> List<Text> {
  go_to(tab, "Shared text")
  ["As pasted", "Straight", "Curly"]
    .filter(name => tab.attribute(name, "aria-pressed") == "true")
    .map(name => Text(name))
}

test "a story with one version takes either shape, and is decided throughout" {
  tab = open_tab("/")
  paste_alone(tab, flowers, box: each("Version A", "Version B"))
  expect chosen(tab) == ["As pasted"] and copied_text(tab) == flowers and is_decided(tab)
  tab.click("Curly")
  expect copied_text(tab) == "T’ika t’ika t’ika s’aqa mayu." and is_decided(tab)
  expect tab.texts(css("mark")) == ["T’ika", "t’ika", "s’aqa"]
  tab.click("Straight")
  expect copied_text(tab) == "T'ika t'ika t'ika s'aqa mayu." and is_decided(tab)
  tab.click("As pasted")
  expect copied_text(tab) == flowers and is_decided(tab) and tab.count(css("mark")) == 0
}

test "quotation marks stay as they are" {
  story = "‘Q'illu atuq’ nispa, 'hamuy' nin."
  tab = open_step("Shared text", a: story, b: "")
  tab.click("Straight")
  expect copied_text(tab) == story
  tab.click("Curly")
  expect copied_text(tab) == "‘Q’illu atuq’ nispa, 'hamuy' nin."
}

test "respelled and chosen words take the shape from either start, and in the download" {
  tab = open_warm_lake()
  expect copied_text(tab) == "Q'oñi qocha qori t'ika mayu ch´aska."
  tab.click("Curly")
  tab.click(each("Start from Version A", "Start from Version B"))
  expected = "Q’oñi qocha qori t’ika mayu ch’aska."
  expect copied_text(tab) == expected and is_decided(tab)
  tab.click("Download")
  expect tab.downloads().map(file => file.text()) == [expected]
  go_to(tab, "Patterns")
  expect tab.texts(css("aside .reading")) == [expected]
}

test "accepted and typed words take the shape, which proposes nothing itself" {
  tab = open_tab("/")
  add_word(tab, "tanta", "t'anta")
  add_word(tab, "misky", "miski")
  paste_alone(tab, "Tanta misky.")
  tab.click("Curly")
  expect copied_text(tab) == "Tanta misky."
    and proposals(tab) == ["Tanta → T’anta", "misky → miski"]
  tab.click("Accept: Tanta → T’anta")
  type_spelling(tab, "misky", "misk´i")
  expect copied_text(tab) == "T’anta misk’i."
  expect presses(tab) == ["Tanta → T’anta", "misky → misk’i"]
  tab.click("Straight")
  expect copied_text(tab) == "T'anta misk'i."
}

test "offers, questions and presses show the words as the text will have them" {
  tab = helpers.open_with_choice(
    "Q´ucha q´uri q´usa mayu k´ata runa k´ata q´ucha. Q´uwi.",
    "Q´ocha q´ori q´osa mayu q´ata runa k´ata q´ucha.",
    "Version B: o",
  )
  choose_word(tab, "Version B: q´ata")
  tab.click("Curly")
  expect tab.texts(css(".word-rows li > span")) == ["Q’ocha / q’ucha", "q’ata / k’ata"]
  for press in ["Q’uwi → Q’owi", "Use «Q’ocha» throughout", "Use «q’ata» throughout"] {
    tab.click(press)
  }

  expect copied_text(tab) == "Q’ocha q’ori q’osa mayu q’ata runa q’ata q’ocha. Q’owi."
  expect presses(tab)
    == ["Q´uwi → Q’owi", "«Q’ocha» throughout", "«q’ata» throughout, for «k'ata» and «q'ata»"]
}

test "the shape is saved, can be undone, outlasts the story, and goes with Start over" {
  tab = open_step("Shared text", a: flowers, b: "")
  tab.click("Curly")
  tab.click("Undo")
  expect chosen(tab) == ["As pasted"] and copied_text(tab) == flowers
  tab.click("Redo")
  expect chosen(tab) == ["Curly"]
  tab.reload()
  expect chosen(tab) == ["Curly"]

  paste_alone(tab, "Ch'aska.")
  expect copied_text(tab) == "Ch’aska." and proposals(tab) == []
  go_to(tab, "Texts")
  tab.click("Start over")
  tab.click("Erase")
  paste_alone(tab, "Ch'aska.")
  expect copied_text(tab) == "Ch'aska." and chosen(tab) == ["As pasted"]
}

test "an exempt word keeps its own apostrophe, and the page says so" {
  tab = open_step("Exempt words", a: "Q´umirpi t´ika.", b: each("", "Q'umirpi t'ika."))
  exempt(tab, "Q'umir-")
  go_to(tab, "Shared text")
  expect not tab.is_visible("Exempt words keep their own.")
  tab.click("Curly")
  expect copied_text(tab) == "Q´umirpi t’ika." and tab.is_visible("Exempt words keep their own.")
}

test "the text is printed in its shape, without the choice" {
  set_time_limit(120s)
  tab = open_step("Shared text", a: flowers, b: each("", flowers))
  tab.click("Curly")
  tab.set_printing(true)
  expect tab.texts(css(".reading")) == ["T’ika t’ika t’ika s’aqa mayu."]
  expect tab.is_visible(css(".reading")) and not tab.is_visible("Curly")
}

test "the choice is in Spanish too, and fits a phone" {
  set_time_limit(120s)
  tab = open_step("Shared text", a: flowers, b: "")
  tab.click("Castellano")
  go_to(tab, "Texto común")
  tab.click("Curvos")
  expect tab.is_visible("Apóstrofos") and tab.is_visible("Tal cual")
  tab.resize(320, 740)
  expect not tab.overflows_horizontally(css("html"))
  expect tab.texts(css(".reading")) == ["T’ika t’ika t’ika s’aqa mayu."]
}
