// Tells the teachers what's still open in a story with two versions, and when it's all decided.
import ./choices { Choices, side_chosen }
import ./comparison { Comparison, Passage }
import ./letters { key_of }
import ./lookalikes { Lookalikes, has_both_words, has_open_pair, lookalikes }
import ./patterns { Pattern }
import ./settling { settle_story }
import ./sides { Both }
import ./sources { has_exempt }
import ./split_words { SplitWord, has_split_word, split_words }
import ./stages { all_places }
import ./tokens { Token }

pub fn open_patterns(found: Comparison, choices: Choices) -> List<Pattern> {
  found.patterns.filter(pattern => side_chosen(choices.patterns, pattern.forms) is none)
}

// Returns the first passage of each word difference that no choice or exemption has settled.
pub fn open_differences(found: Comparison, choices: Choices) -> List<Passage> {
  found.differences.map(difference => found.passages[difference.passages[0]]).filter(passage => {
    side_chosen(choices.words, passage.forms) is none
      and not has_exempt(passage, choices.base, choices)
  })
}

// Returns the words that are spelled in more than one way, though their patterns are all decided.
pub fn open_spellings(found: Comparison, choices: Choices) -> Map<Text, SplitWord> {
  split_words(found, choices, settle_story(found, choices).passages)
    .filter((_, it) => it.is_named(choices))
}

// Returns the pairs to ask about, which are those whose patterns are all decided.
pub fn open_lookalikes(found: Comparison, choices: Choices) -> List<Lookalikes> {
  lookalikes(found, choices, settle_story(found, choices))
    .filter(it => it.together.is_named(choices))
}

spec fn is_same_word(found: Comparison, one: Token, other: Token) -> Bool {
  one.is_word
    and other.is_word
    and (one.key == other.key or any passage in found.passages {
      passage.kind == :spelling and passage.forms == Both { a: one.key, b: other.key }
    })
}

spec fn is_settled(passage: Passage, choices: Choices) -> Bool {
  (any it in choices.words { it.forms == passage.forms })
    or any token in passage.tokens.get(choices.base) { choices.is_exempt(token) }
}

pub fn is_all_decided(found: Comparison, choices: Choices) -> Bool {
  // A finished text spells no word in two ways, exempt places aside.
  spec places = all_places(settle_story(found, choices).passages)
  claim every one in places {
    every other in places {
      if result and is_same_word(found, one.token, other.token) {
        key_of(one.text) == key_of(other.text)
          or choices.is_exempt(one.token)
          or choices.is_exempt(other.token)
      }
    }
  }

  // Nor does it have both words of a difference in a few letters, spelled differently, unless the
  // teachers have said that they're different words.
  claim every difference in found.differences {
    if result
        and found.passages[difference.passages[0]].columns.size > 0
        and has_both_words(difference.forms, places, found, choices) {
      any it in choices.answers { it.choice.forms == difference.forms and not it.is_one_word }
    }
  }

  // It's finished only once each pattern and word difference has been settled.
  claim if result {
    every pattern in found.patterns {
      any it in choices.patterns { it.forms == pattern.forms }
    }
  }

  claim every passage in found.passages {
    if result and passage.kind == :word_difference {
      any it in found.passages { it.forms == passage.forms and is_settled(it, choices) }
    }
  }

  // And then nothing but a word with two spellings, or such a pair, keeps it from being finished.
  claim result
    or (any pattern in found.patterns {
      every it in choices.patterns { it.forms != pattern.forms }
    })
    or (any it in found.passages { it.kind == :word_difference and not is_settled(it, choices) })
    or has_open_pair(places, found, choices)
    or has_split_word(places, found, choices)

  settled = settle_story(found, choices)
  open_patterns(found, choices).is_empty()
    and open_differences(found, choices).is_empty()
    and split_words(found, choices, settled.passages).is_empty()
    and lookalikes(found, choices, settled).is_empty()
}
