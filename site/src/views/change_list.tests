import test_tabs { css }
import ./helpers { go_to, open_step }

with test_tabs

test "each change is listed once, with its cause and how often it's made" {
  tab = open_step(
    "Patterns",
    a: "qucha mayu qucha quri ancha hatun",
    b: "qocha mayu qocha qori hatun",
  )
  tab.click("Version B: o")
  go_to(tab, "Exempt words")
  tab.type("Words to keep as written", "qori")
  go_to(tab, "Word differences")
  tab.click("Version B: (no word)")
  go_to(tab, "Shared text")
  expect tab.texts(css("tbody :is(td, th)")) == [
    "qucha", "qocha", "«u» or «o»", "2",
    "quri", "qori", "Exempt word", "1",
    "ancha", "(no word)", "Word difference", "1",
  ]
}
