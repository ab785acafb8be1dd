import ./rules/helpers { ruling }
import ./rules/writing { shared_text }

type Syllable = qu | hua | cca | chha | lla | ta
type Group = hu | cc | ch | chh | ll

fn text_of(work: Work) -> Text { shared_text(compare(work.texts, work.groups), work.choices) }

test "groups that take in no chosen letter can come and go, and the text stays as it was" (
  syllables: (Syllable, Syllable, Syllable),
  was: List<Group>,
  now: List<Group>,
  pick: u8,
) {
  set_time_limit(120s)
  word = "{syllables.0.name}{syllables.1.name}qu{syllables.2.name}"
  var work = Work {
    texts: Both { a: "quri qusa quy mayu tuta runa {word}", b: "qori qosa qoy mayu tuta runa" },
    groups: was.map(it => Text(it.name)),
  }

  o = ruling("u", "o", :b)
  passage = compare(work.texts, work.groups).passages.last() else panic("there's a story")
  offers = passage.offers.a.filter(it => it.ruling == o)
  offer = offers[Int(pick) % offers.size]
  work.choices.patterns = [o]
  work.choices.extensions = [offer.extension(passage.tokens.a[offer.token])]
  before = text_of(work)
  expect not before.ends_with(word)

  work.declare(now.map(it => Text(it.name)))
  expect text_of(work) == before
}
