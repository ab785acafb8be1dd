import ./helpers { choosing, compared, take_offers }
import ./sides { Both }

// Here k is «c» before a, and «g» after n. Every offer is taken for a word that only A has.
fn change_to(word: Str) -> Change? {
  found = compared("kay kasa ukat tanki sunku mayu. {word}", "cay casa ucat tangi sungu mayu.")
  var choices = choosing(found, patterns: :b)
  take_offers(edit choices, found)
  list_changes(found, choices, :as_pasted).first_where(change => change.was == word)
}

test "of two patterns that ask for one letter, only the one that changed it is listed" {
  change = change_to("wanka") else panic("it has both patterns' neighbors")
  expect change.now == "wanca"
  expect change.causes.keys() == [Cause.pattern(Both { a: "k", b: "c" })]
}

type Syllable = ka | ki | an | ta

test "a word's listed causes are just the patterns whose forms it has gained" (
  drawn: (Syllable, Syllable, Syllable, Syllable),
) {
  set_time_limit(120s)
  change = change_to("{drawn.0.name}{drawn.1.name}{drawn.2.name}{drawn.3.name}ka")
    else panic("its last k is offered a «c»")
  for form in ["c", "g"] {
    expect change.causes.has(:pattern(Both { a: "k", b: form })) == change.now.contains(form)
  }
}
