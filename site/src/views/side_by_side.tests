import test_tabs { css }
import ./helpers { go_to, open_step }

with test_tabs

test "the words are lined up and counted" {
  tab = open_step("Side by side")
  expect tab.texts(css(".legend li"))
    == ["5 Written alike", "5 Only the spelling differs", "2 The words differ"]
  expect tab.texts(css(".differs .side-a")) == ["u", "u", "u", "u", "irqi", "u", "u", "—"]
  expect tab.texts(css(".differs .side-b")) == ["o", "o", "o", "o", "wawa", "o", "o", "sumaq"]
  expect tab.count(css(".line")) == 2
}

test "a word's tiles follow the declared groups" {
  tab = open_step("Side by side", a: "qullqi", b: "qolqe")
  tab.click("qullqi / qolqe")
  expect tab.texts(css("dialog .tile .side-a")) == ["q", "u", "ll", "q", "i"]
  expect tab.texts(css("dialog .tile .side-b")) == ["q", "o", "l", "q", "e"]
  tab.click("Close")
  go_to(tab, "Texts")
  tab.click("Remove: ll")
  tab.click("Next: Side by side")
  tab.click("qullqi / qolqe")
  expect tab.texts(css("dialog .tile .side-a")) == ["q", "u", "l", "l", "q", "i"]
}

test "with one version missing, the page says so" {
  tab = open_step("Side by side", b: " ")
  tab.click("Add the texts")
  expect tab.is_disabled("Next: Side by side")
}
