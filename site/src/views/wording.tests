import json
import ./helpers { judgments_in }

const catalog: [u8] = embed "../../catalogs/es.json"
const app_source: [u8] = embed "../app.stet"
const view_sources = embed "../views/"

// Each key ends with the English, as in "site/src/app.Say.undo: Undo".
fn own_phrases() -> Map<Text, Text> {
  json.decode<Map<Text, Text>>(catalog.utf8_lossy()).filter((key, _) => key.starts_with("site/"))
}

test "no phrase judges a spelling, in either language, whichever story would bring it up" {
  for key, spanish in own_phrases() { expect judgments_in("{key} {spanish}") == [] }
}

test "the catalog has every phrase, so none escapes that test" {
  english = own_phrases().map((key, _) => Text(key.cut_text(": ").1 else key))
  var source = Text(app_source.utf8_lossy())
  for (name, bytes) in view_sources {
    if name.ends_with(".stet") { source.add(bytes.utf8_lossy()) }
  }

  // A phrase is the last cell of a row in its file's table.
  phrases = source.lines().filter_map(line => some(Text((try line.cut_text("| `").1).cut('`').0)))
  expect phrases.sorted() == english.sorted()
}

test "a judgment is noticed in either language" {
  expect judgments_in("Neither spelling is wrong. Misspelled: «qocha»") == ["misspelled"]
  expect judgments_in("It's uncorrected.") == ["uncorrected"]
  expect judgments_in("Falta decidir. Está MAL escrita, es errónea.") == ["mal", "errónea"]
}
