// Puts patterns into words, for the pattern cards and the style sheet.
import locale
import messages
import ../rules/agreements { Rule }
import ../rules/shapes { Shape }
import ../rules/sides { Forms }
import ../rules/sites { Neighbor, Position }
import ../rules/split_words { SplitWord }
import ../rules/tokens { Token, phrase_of }

table Say                                     | text: Literal? {
  no_letter                                   | `no letter`
  either(a: Text, b: Text)                    | `{a} or {b}`
  anywhere                                    | `anywhere in a word`
  after(letters: Text)                        | `after {letters}`
  before(letters: Text)                       | `before {letters}`
  at_start                                    | `at the start of a word`
  at_end                                      | `at the end of a word`
  two_after(letters: Text)                    | `two letters after {letters}`
  two_before(letters: Text)                   | `two letters before {letters}`
  elsewhere                                   | `The same exchange, without those neighbors`
  both_write(form: Text)                      | `Both versions have {form}`
  each_writes(a: Text, b: Text)               | `Here A has {a} and B has {b}`
  no_word                                     | `(no word)`
  rule(ours: Text, other: Text, places: Text) | `{ours} for {other}, {places}`
  word(ours: Text, pasted: Text)              | `{ours} for {pasted}`
  stays(word: Text)                           | `{word} stays as it is`
}

Say is translated

pub fn form_name(form: Str) -> Text {
  if form.is_empty() { say(:no_letter) } else { form }
}

pub fn quoted(form: Str) -> Text {
  if form.is_empty() { say(:no_letter) } else { "«{form}»" }
}

pub fn words_or_nothing(tokens: [Token]) -> Text { phrase_or_nothing(phrase_of(tokens)) }

pub fn phrase_or_nothing(phrase: Str) -> Text {
  if phrase.is_empty() { say(:no_word) } else { phrase }
}

pub fn spellings_of(word: SplitWord, shape: Shape) -> Text {
  word.spellings.values().map(it => shape.write(it)).join(" / ")
}

pub fn pattern_name(forms: Forms) -> Text { say(:either(quoted(forms.a), quoted(forms.b))) }

pub fn rule_name(rule: Rule) -> Text {
  neighbors = locale.list(neighbor_phrases(rule.neighbors), :disjunction)
  say(:rule(quoted(rule.ours), quoted(rule.other), neighbors))
}

pub fn word_name(pasted: Str, ours: Str) -> Text {
  say(if pasted == ours { :stays(quoted(ours)) } else { :word(quoted(ours), quoted(pasted)) })
}

// Returns a phrase for each position that the neighbors have, such as "after q or qh".
pub fn neighbor_phrases(neighbors: [Neighbor]) -> List<Text> {
  if neighbors.is_empty() { return [say(:anywhere)] }
  Position.all.filter(position => neighbors.any(it => it.position == position)).map(position => {
    letters = neighbors.filter(it => it.position == position).map(it => quoted(it.letter))
    say(phrase_for(position, locale.list(letters, :disjunction)))
  })
}

fn phrase_for(position: Position, letters: Str) -> Say {
  match position {
    :after => :after(letters)
    :before => :before(letters)
    :at_start => :at_start
    :at_end => :at_end
    :two_after => :two_after(letters)
    :two_before => :two_before(letters)
  }
}

// Says why a site that has `found` counts against the pattern with these forms.
pub fn objection(forms: Forms, found: Forms) -> Text {
  if found == forms { return say(:elsewhere) }
  say(
    if found.a == found.b {
      :both_write(quoted(found.a))
    } else {
      :each_writes(quoted(found.a), quoted(found.b))
    }
  )
}
