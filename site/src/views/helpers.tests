import test_tabs { BrowserTab, css, open_tab, role }

// A story that's small enough to work out by hand. Its one pattern is u or o, after q.
pub const story_a = "Qusqupi qucha, quri, mayu. Rosa Quispe irqi tumita munan.\nQucha puñun."
pub const story_b = "Qosqopi qocha qori mayu. Rosa Quispe wawa tomita munan. Qocha sumaq puñun."

pub fn open_step(step: Str, a: Str = story_a, b: Str = story_b) -> BrowserTab {
  tab = open_tab("/")
  tab.type("Version A", a)
  tab.type("Version B", b)
  go_to(tab, step)
  tab
}

pub fn go_to(tab: BrowserTab, step: Str) { tab.click(role(:tab, step)) }

// Returns the shared text as it's copied, having checked that the page shows the same words.
pub fn copied_text(tab: BrowserTab) -> Text {
  go_to(tab, "Shared text")
  tab.click("Copy")
  text = tab.copied() else panic("nothing was copied")
  expect tab.texts(css(".reading"))[0].words().list() == text.words().list()
  text
}
