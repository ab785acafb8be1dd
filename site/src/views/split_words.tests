import test_tabs { BrowserTab, css }
import ./helpers { copied_text, go_to, open_step }

with test_tabs

const all_decided = "Every pattern and every word difference has been decided."

// Version B slips, and has "Qocha" once and "qucha" once.
const lake_a = "Qucha patapi quri kan. Qusa qucha ukhupi. Mayu tuta runa."
const lake_b = "Qocha patapi qori kan. Qosa qucha ukhupi. Mayu tuta runa."

fn open_with_choice(a: Str, b: Str, choice: Str) -> BrowserTab {
  tab = open_step("Patterns", a: a, b: b)
  tab.click(choice)
  go_to(tab, "Shared text")
  tab
}

test "a word that's spelled two ways is still to decide, and is no exception" {
  tab = open_with_choice(lake_a, lake_b, "Version B: o")
  expect copied_text(tab) == lake_b
  expect not tab.is_visible(all_decided)
  expect tab.is_visible("Still open: 0 patterns, 0 word differences and the spelling of 1 word.")
  expect tab.texts(css(".split-words li span")) == ["Qocha / qucha"]
  go_to(tab, "Style sheet")
  expect tab.texts(css("dt")) == ["Where", "Examples"]
  expect tab.texts(css("h4")).last() == "Still to decide"
  expect tab.texts(css(".paper ul:last-of-type li")) == ["Qocha / qucha"]
}

test "a word that's spelled two ways isn't offered a third" {
  tab = open_with_choice(
    "Qucha quri sunqu mayu tuta runa. Sunqu.",
    "Qocha qori sonqo mayu tuta runa.",
    "Version B: o",
  )
  expect not tab.screen().contains("Sunqo")
  expect tab.texts(css(".split-words li span")) == ["sonqo / Sunqu"]
}

test "exempt places are left out" {
  tab = open_with_choice(lake_a, lake_b, "Version B: o")
  go_to(tab, "Exempt words")
  tab.type("Words to keep as written", "qucha")
  expect copied_text(tab) == "Qucha patapi qori kan. Qosa qucha ukhupi. Mayu tuta runa."
  expect tab.count(css(".split-words")) == 0 and tab.is_visible(all_decided)
}
