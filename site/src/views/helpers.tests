import test_tabs { BrowserTab, css, open_tab, role }
import unicode
import ../rules/samples { mouse_and_moon }

// A story that's small enough to work out by hand. Its one pattern is u or o, after q.
pub const story_a = "Qusqupi qucha, quri, mayu. Rosa Quispe irqi tumita munan.\nQucha puñun."
pub const story_b = "Qosqopi qocha qori mayu. Rosa Quispe wawa tomita munan. Qocha sumaq puñun."

// «p» or «q» is found after «a» from two examples, though both versions keep «p» there three times.
pub const mother_a = "Mamap wasinpi mana kaptinpas sapa tuta qaparin llapan. Papa tapukuy."
pub const mother_b = "Mamaq wasinpi mana kaqtinpas sapa tuta qaparin llapan."

// It's found at the end of a word from three examples, and both versions have «q» there four times.
pub const endings_a = "Mamap, ayllup, wasip: munaq, rimaq, yachaq, hamuq, papa, pampa. Takiq."
pub const endings_b = "Mamaq, aylluq, wasiq: munaq, rimaq, yachaq, hamuq, papa, pampa."

// With «o» chosen, these give a rule for beside «q», and the word "sonqo".
pub const three_vowels = "Qucha quri qusa atuq sutiyuq sunqu mayu tuta runa."
pub const five_vowels = "Qocha qori qosa atoq sutiyoq sonqo mayu tuta runa."

// A story with one version, and one with two, that have three shapes of apostrophe each.
pub const flowers = "T'ika t’ika t´ika s´aqa mayu."
const warm_a = "Q'uñi qucha quri t'ika mayu wasi."
const warm_b = "Q’oñi qocha qori t´ika mayu ch´aska."

pub const keep_button = "Keep this story’s agreements"

pub fn open_step(step: Str, a: Str = story_a, b: Str = story_b) -> BrowserTab {
  tab = open_tab("/")
  tab.type("Version A", a)
  tab.type("Version B", b)
  go_to(tab, step)
  tab
}

pub fn open_with_choice(a: Str, b: Str, choice: Str) -> BrowserTab {
  tab = open_step("Patterns", a: a, b: b)
  tab.click(choice)
  go_to(tab, "Shared text")
  tab
}

pub fn open_warm_lake() -> BrowserTab {
  tab = open_with_choice(warm_a, warm_b, "Version B: o")
  choose_word(tab, "Version B: ch´aska")
  tab
}

// Opens the sample "Spanish-style letters", with more groups, or a line added to either version.
pub fn open_spanish_sample(a: Str = "", b: Str = "", groups: Str = "") -> BrowserTab {
  tab = open_step("Texts", a: "{mouse_and_moon.a}\n{a}", b: "{mouse_and_moon.b}\n{b}")
  declare(tab, groups)
  tab
}

pub fn declare(tab: BrowserTab, groups: Str) {
  go_to(tab, "Texts")
  for group in groups.words() {
    tab.type("Groups that count as one letter", group)
    tab.press("enter")
  }
}

// `side` is "a" or "b". A word difference that an exempt word holds has no choice to make.
pub fn choose_all(tab: BrowserTab, side: Str, steps: [Str] = ["Patterns", "Word differences"]) {
  for step in steps {
    go_to(tab, step)
    for card in 1..=tab.count(css("article")) {
      if tab.count(css(".difference:nth-of-type({card}) .alert")) == 1 { continue }
      tab.click(css("article:nth-of-type({card}) button.side-{side}"))
    }
  }
}

// Ends at the Shared text step.
pub fn choose_word(tab: BrowserTab, choice: Str) {
  go_to(tab, "Word differences")
  tab.click(choice)
  go_to(tab, "Shared text")
}

pub fn exempt(tab: BrowserTab, entries: Str) {
  go_to(tab, "Exempt words")
  tab.type("Words to keep as written", entries)
  tab.press("enter")
}

pub fn go_to(tab: BrowserTab, step: Str) { tab.click(role(:tab, step)) }

pub fn add_rule(
  tab: BrowserTab,
  ours: Str,
  other: Str,
  place: Str = "Anywhere",
  letters: Str = "",
) {
  go_to(tab, "Agreements")
  tab.click("Add a rule")
  tab.type("Our form", ours)
  tab.type("The other form", other)
  tab.type("Place 1", place)
  if not letters.is_empty() { tab.type("Letters for place 1", letters) }
  tab.click("Save")
}

pub fn agreed_rules(tab: BrowserTab) -> List<Text> {
  go_to(tab, "Agreements")
  tab.texts(css(".agreed-rules li > span"))
}

pub fn add_word(tab: BrowserTab, pasted: Str, ours: Str) {
  go_to(tab, "Agreements")
  tab.click("Add a word")
  tab.type(css("dialog label:nth-of-type(1) input"), pasted)
  tab.type(css("dialog label:nth-of-type(2) input"), ours)
  tab.click("Save")
}

// Returns each as "pasted: ours".
pub fn agreed_words(tab: BrowserTab) -> List<Text> {
  go_to(tab, "Agreements")
  cells = tab.texts(css(".agreed-words tbody [lang]"))
  List.filled_by(cells.size / 2, row => "{cells[2 * row]}: {cells[2 * row + 1]}")
}

pub fn keep_story(tab: BrowserTab) {
  go_to(tab, "Agreements")
  tab.click(keep_button)
}

pub fn open_with_agreements() -> BrowserTab {
  tab = open_with_choice(three_vowels, five_vowels, "Version B: o")
  keep_story(tab)
  tab
}

// Has the rule «o» for «u», the words "sonqo", "orqo" and "quispe", and "Qusqu-" exempt.
pub fn open_with_words_kept() -> BrowserTab {
  tab = open_with_agreements()
  exempt(tab, "Qusqu-")
  paste_alone(tab, "Qusqupi urqu Quispe.")
  type_spelling(tab, "urqu", "orqo")
  tab.click("Leave as it is: Quispe")
  keep_story(tab)
  tab
}

pub fn next_story(tab: BrowserTab) {
  go_to(tab, "Texts")
  tab.click("Next story, same choices")
  tab.click("Erase")
}

// Goes on to the next story, if there's one now, and ends at the Shared text step.
pub fn paste_alone(tab: BrowserTab, text: Str, box: Str = "Version A") {
  go_to(tab, "Texts")
  if not tab.is_disabled("Next story, same choices") { next_story(tab) }
  tab.type(box, text)
  go_to(tab, "Shared text")
}

pub fn proposals(tab: BrowserTab) -> List<Text> {
  go_to(tab, "Shared text")
  tab.texts(css(".proposals b"))
}

pub fn type_spelling(tab: BrowserTab, word: Str, spelling: Str) {
  tab.type("Your own spelling for {word}", spelling)
  tab.press("enter")
}

// Returns the presses that can be taken back. The tab has to be at the Shared text step.
pub fn presses(tab: BrowserTab) -> List<Text> { tab.texts(css(".presses li span")) }

// Returns the list of changes, with four cells to a row. The tab has to be at that step too.
pub fn change_cells(tab: BrowserTab) -> List<Text> { tab.texts(css("tbody :is(td, th)")) }

pub fn is_decided(tab: BrowserTab) -> Bool {
  go_to(tab, "Shared text")
  tab.count(css(".status.success")) == 1
}

// Returns the shared text as it's copied, having checked that the page shows the same words.
pub fn copied_text(tab: BrowserTab) -> Text {
  go_to(tab, "Shared text")
  tab.click("Copy")
  text = tab.copied() else panic("nothing was copied")
  expect tab.texts(css(".reading"))[0].words().list() == text.words().list()
  text
}

// These would put one spelling above the other, wherever they are in a word.
const judging_parts: List<Text> = ["wrong", "correct", "error", "mistak", "misspel"]

// So would the words that start with these, in English or in Spanish.
const judging_stems: List<Text> = [
  "erroneous", "typo", "fault", "fix", "invalid", "proper", "improper", "standard", "nonstandard",
  "official", "bad", "better", "worse", "corre", "corrig", "incorrec", "erróne", "errat", "errad",
  "equivoc", "inválid", "estándar", "oficial", "normativ", "mejor", "peor", "arregl",
]

// These count only as whole words.
const judging_words: List<Text> = [
  "right", "mal", "mala", "malo", "malas", "malos", "bien", "faltas",
]

pub fn judgments_in(text: Str) -> List<Text> {
  said = unicode.lower(
    text.replace("Neither spelling is wrong", "").replace("Ninguna escritura está mal", "")
  )
  unicode
    .split_where(said, char => not unicode.is_letter(char))
    .filter(word => {
      judging_parts.any(part => word.contains(part))
        or judging_stems.any(stem => word.starts_with(stem))
        or judging_words.has(word)
    })
    .map(word => Text(word))
}
