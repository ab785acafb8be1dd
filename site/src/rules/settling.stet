// Makes one text from a comparison and the teachers' choices. `stages` says what each stage adds.
import ./answers { apply_answers, follows_answer }
import ./breaks { is_by_chosen_words, is_respaced, keep_breaks }
import ./choices { Choices, Ruling }
import ./chosen_forms { apply_choices }
import ./comparison { Comparison }
import ./stages { SettledText }
import ./whole_spellings { apply_whole_spellings }

pub fn settle_story(found: Comparison, choices: Choices) -> SettledText {
  spec before = apply_whole_spellings(found, choices, apply_choices(found, choices))

  // Each place is as the first two stages left it, unless it follows an answer, or is a gap by a
  // chosen word and has other white space.
  claim result.passages.size == found.passages.size
  claim every at, places in before.passages {
    result.passages[at].size == places.size and every index, place in places {
      now = result.passages[at][index]
      now == place
        or follows_answer(now, place, found, choices, before)
        or (is_respaced(now, place) and is_by_chosen_words(at, found, choices))
    }
  }

  // A chosen word is in the text, unless it would displace an exempt one.
  claim every at, passage in found.passages {
    other = choices.base.other()
    if passage.kind == :word_difference {
      takes_other = choices.words.has(Ruling { forms: passage.forms, side: other })
        and every token in passage.tokens.get(choices.base) { not choices.is_exempt(token) }
      result.passages[at].map(it => it.token)
        == passage.tokens.get(if takes_other { other } else { choices.base })
    }
  }

  after_choices = apply_choices(found, choices)
  after_whole_spellings = apply_whole_spellings(found, choices, after_choices)
  after_answers = apply_answers(found, choices, after_whole_spellings)
  keep_breaks(found, choices, after_answers)
}
