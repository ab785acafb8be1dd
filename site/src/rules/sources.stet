// Says which version each passage of the shared text is taken from.
import ./choices { Choices, Ruling }
import ./comparison { Passage }
import ./sides { Side }

// Returns the version whose words the shared text has in this passage.
pub fn source_of(passage: Passage, choices: Choices) -> Side {
  other = choices.base.other()
  takes_other = not has_exempt(passage, choices.base, choices) and match passage.kind {
    :same => false
    :spelling => has_exempt(passage, other, choices)
    :word_difference => choices.words.has(Ruling { forms: passage.forms, side: other })
  }

  if takes_other { other } else { choices.base }
}

pub fn has_exempt(passage: Passage, side: Side, choices: Choices) -> Bool {
  passage.tokens.get(side).any(token => choices.is_exempt(token))
}
