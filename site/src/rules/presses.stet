// Lists the presses that are in force in this story, so that each can be taken back.
import ./choices { Choices, Extension, Press, Ruling, side_chosen }
import ./chosen_forms { apply_choices }
import ./comparison { Comparison }
import ./letters { key_of }
import ./lookalikes { standing_at }
import ./places { Place }
import ./settling { settle_story }
import ./stages { AfterChoices, SettledText, all_places }
import ./ticks { offer_at }
import ./whole_spellings { whole_spellings }
import ./writing { shared_text }

// A press, with one place of its word as it was pasted and as the press has it.
pub data InForce { key press: Press, was: Text, now: Text }

pub fn presses_in_force(found: Comparison, choices: Choices) -> List<InForce> {
  // Each answer whose choice stands is listed.
  claim every answer in choices.answers {
    standing_at(answer, found, choices) is none
      or any it in result { it.press == :answer(answer.choice, answer.is_one_word) }
  }

  // Ticks, offers and whole spellings are found in the first stage, before any press overrules
  // them.
  after_choices = apply_choices(found, choices)
  settled = settle_story(found, choices)
  (early, final) = (all_places(after_choices.passages), all_places(settled.passages))
  text = final.map(place => place.text).join("")

  // A press that another has overruled is left out, unless it still makes a difference.
  (respelled_words(found, choices, early) + whole_words(found, choices, after_choices))
      .filter(((at, it)) => {
        final[at].text == early[at].text
          or shared_text(found, (copy choices).without(it.press)) != text
      })
      .map(((_, it)) => it)
    + answers(found, choices, settled)
}

// Returns each word that an offer or a tick respells, with the first place where it does.
fn respelled_words(found: Comparison, choices: Choices, places: [Place]) -> List<(Int, InForce)> {
  var taken = Map<Text, Set<Extension>>(), first = Map<Text, Int>()
  for at, place in places {
    for offer in place.applied().filter(it => it.needs_press()) {
      taken.get_or_insert(place.token.key, Set()).add(offer.extension(place.token))
      if place.follows(offer) { _ = first.get_or_insert(place.token.key, at) }
    }
  }

  // A tick is saved for the word's other spelling too, unless that has a row of its own.
  for (own, other) in ticks_for_both_spellings(found, choices) {
    if not first.has(other.word) and edit taken.get(own.word) is some(all) and all.has(own) {
      all.add(other)
    }
  }

  first.map((key, at) => {
    press = Press.extensions(taken[key].keys())
    (at, InForce { press, was: places[at].token.text, now: places[at].text })
  })
}

fn ticks_for_both_spellings(found: Comparison, choices: Choices) -> List<(Extension, Extension)> {
  var ticks = List<(Extension, Extension)>()
  for pattern in found.patterns {
    side = side_chosen(choices.patterns, pattern.forms) else continue
    for evidence in pattern.counterexamples {
      (_, saved) =
        offer_at(found, choices, evidence, Ruling { forms: pattern.forms, side }) else continue
      if saved is [own, other] { ticks.push((own, other)) }
    }
  }

  ticks
}

// Returns each whole spelling, with the first place that had it already.
fn whole_words(
  found: Comparison,
  choices: Choices,
  after_choices: AfterChoices,
) -> List<(Int, InForce)> {
  places = all_places(after_choices.passages)
  whole_spellings(found, choices, after_choices).map((word, spelling) => {
    at = places.find_where(it => {
      found.word_of(it.token.key) == word
        and not choices.is_exempt(it.token)
        and key_of(it.text) == spelling
    }) else panic("a whole spelling is one that the text has")

    saved =
      choices.spellings.filter(it => found.word_of(it.word) == word and it.spelling == spelling)
    (
      Int(at),
      InForce { press: :spellings(saved), was: places[at].token.text, now: places[at].text },
    )
  })
}

// An answer that was given again, after another had overruled it, is listed once.
fn answers(found: Comparison, choices: Choices, settled: SettledText) -> List<InForce> {
  claim every answer in choices.answers {
    standing_at(answer, found, choices) is none
      or any it in result { it.press == :answer(answer.choice, answer.is_one_word) }
  }

  var listed = List<InForce>()
  for answer in choices.answers {
    place = settled.passages[standing_at(answer, found, choices) else continue][0]
    press = Press.answer(answer.choice, answer.is_one_word)
    if not listed.any(it => it.press == press) {
      listed.push(InForce { press, was: place.token.text, now: place.text })
    }
  }

  listed
}
