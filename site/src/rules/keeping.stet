// Turns what a finished story has settled into agreements for later ones.
import ./agreed_spelling { agreed_spelling, by_rules }
import ./agreements { Agreements, Rule }
import ./choices { Choices }
import ./comparison { Comparison }
import ./conventions { list_conventions }
import ./letters { key_of }
import ./lookalikes { standing_at }
import ./places { Place }
import ./proposals { list_proposals, may_change, read_alone }
import ./settling { settle_story }
import ./shapes { Shape }
import ./stages { all_places }
import ./tokens { split_tokens }
import ./writing { joined_text, shared_text }

pub data Finished {
  text: Text,
  rules: List<Rule> = [],
  // For each pasted spelling of one of the text's words, how the text spells that word, as keys.
  spellings: Map<Text, Text>,
}

pub fn finished_from_two(found: Comparison, choices: Choices, shape: Shape) -> Finished {
  claim result.text == shared_text(found, choices, shape: shape)

  words = spelling_by_word(found, choices)
  var spellings = Map<Text, Text>()
  for token in found.passages.flat_map(it => it.tokens.a + it.tokens.b) {
    spelling = words.get(found.word_of(token.key)) else continue

    // A dropped letter may have been the whole word.
    if may_change(token, choices) and not spelling.is_empty() { spellings[token.key] = spelling }
  }

  text = shared_text(found, choices, shape: shape)
  Finished { text, rules: rules_on_sheet(found, choices), spellings }
}

pub fn finished_from_one(places: [Place], choices: Choices, shape: Shape) -> Finished {
  claim result.text == joined_text(places, choices, shape) and result.rules.is_empty()

  words = places.filter(it => may_change(it.token, choices))
  Finished {
    text: joined_text(places, choices, shape),
    spellings: Map.of(words, it => (it.token.key, key_of(it.text))),
  }
}

// Returns the text's spelling under each `Comparison.word_of`.
fn spelling_by_word(found: Comparison, choices: Choices) -> Map<Text, Text> {
  settled = settle_story(found, choices)
  var words = Map.of(
    all_places(settled.passages).filter(it => may_change(it.token, choices)),
    it => (found.word_of(it.token.key), key_of(it.text)),
  )

  // The word that wasn't chosen may have no place of its own, and still have been called the same.
  for answer in reverse choices.answers {
    if choices.answers.any(it => it.choice == answer.choice and not it.is_one_word) { continue }
    place = settled.passages[standing_at(answer, found, choices) else continue][0]
    if not may_change(place.token, choices) { continue }
    _ = words.get_or_insert(found.word_of(answer.choice.replaced()), key_of(place.text))
  }

  words
}

// If each version has both forms, the sheet can give one rule twice, with different neighbors.
fn rules_on_sheet(found: Comparison, choices: Choices) -> List<Rule> {
  // A choice that holds word by word makes no rule.
  claim every rule in result {
    any it in list_conventions(found, choices) {
      it.only_in is none and rule.ours == it.ruling.chosen() and rule.other == it.ruling.replaced()
    }
  }

  rules = list_conventions(found, choices).filter(it => it.only_in is none).map(it => Rule {
    ours: it.ruling.chosen(),
    other: it.ruling.replaced(),
    neighbors: it.neighbors,
  })

  rules.map(rule => {
    alike = rules.filter(it => it.goes_like(rule))
    if alike.any(it => it.neighbors.is_empty()) { return Rule { ..rule, neighbors: [] } }
    Rule { ..rule, neighbors: Set.of(alike.flat_map(it => it.neighbors)).keys() }
  })
}

pub fn keep(
  agreements: Agreements,
  story: Finished,
  choices: Choices,
  groups: [Text],
) -> Agreements {
  spec wanted = wanted_spellings(story, choices, groups)

  // Each word of the finished text is spelled as the agreements would spell it.
  claim every token in split_tokens(story.text, groups) {
    if may_change(token, choices) and agreed_spelling(token.key, result, groups) returns agreed {
      agreed.spelling == token.key
    }
  }

  // Each pasted spelling leads to the text's, unless the text has that very spelling too.
  claim every pasted, ours in story.spellings {
    if agreed_spelling(pasted, result, groups) returns agreed {
      agreed.spelling == ours
        or any token in split_tokens(story.text, groups) { token.key == pasted }
    }
  }

  // No agreed word is lost, and one is added only where the rules alone would go another way.
  claim every pasted, _ in agreements.words { result.words.has(pasted) }
  claim every pasted, ours in result.words {
    agreements.words.get(pasted) == ours
      or (wanted.get(pasted) == ours
        and (agreements.words.has(pasted)
          or by_rules(pasted, result.rules, groups).spelling != ours))
  }

  claim result.rules == with_rules(agreements, story.rules).rules

  var kept = with_rules(agreements, story.rules)
  spec ruled = kept.rules
  spellings = wanted_spellings(story, choices, groups)
  for pasted, ours in spellings {
    invariant every key, spelling in spellings {
      _rest.has(key) or (kept.words.get(key) else by_rules(key, ruled, groups).spelling) == spelling
    }

    if agreed_spelling(pasted, kept, groups).spelling != ours { kept.words[pasted] = ours }
  }

  kept
}

pub proof fn a_kept_text_gets_no_proposal(
  agreements: Agreements,
  story: Finished,
  choices: Choices,
  groups: [Text],
) {
  claim if keep(agreements, story, choices, groups) returns kept
      and read_alone(story.text, groups) returns alone
      and list_proposals(alone, choices, kept) returns proposals {
    proposals.is_empty()
  }

  if keep(agreements, story, choices, groups) returns kept
      and read_alone(story.text, groups) returns alone
      and list_proposals(alone, choices, kept) returns proposals {
    // Any proposal would be for a word that `keep` has seen to.
    prove every _ in proposals { false }
  }
}

// The text is read afresh, as it would be if it were pasted, and its own spellings come first.
fn wanted_spellings(story: Finished, choices: Choices, groups: [Text]) -> Map<Text, Text> {
  claim every token in split_tokens(story.text, groups) {
    not may_change(token, choices) or result.get(token.key) == token.key
  }

  claim every pasted, ours in story.spellings {
    result.get(pasted) == ours
      or any token in split_tokens(story.text, groups) { token.key == pasted }
  }

  var wanted = story.spellings
  for token in split_tokens(story.text, groups) {
    if may_change(token, choices) { wanted[token.key] = token.key }
  }

  wanted
}

fn with_rules(agreements: Agreements, rules: [Rule]) -> Agreements {
  claim identical(result.words, agreements.words)
  claim every it in result.rules { agreements.rules.has(it) or rules.has(it) }

  // Each pair of forms ends up with a rule that goes as one of the story's does.
  claim every rule in rules {
    any it in result.rules {
      it.shares_forms(rule) and rules.any(other => other.goes_like(it))
    }
  }

  // A rule that's there keeps its own neighbors, and is lost only to its reverse.
  claim every it in agreements.rules {
    result.rules.has(it)
      or (not rules.any(rule => rule.goes_like(it))
        and any rule in result.rules { rule.reverses(it) })
  }

  var kept = agreements
  for rule in rules {
    is_there = kept.rule_like(rule) is some(it) and rules.any(other => other.goes_like(it))
    if not is_there { kept.put_rule(rule) }
  }

  kept
}

// An agreement that keeping would overrule, which the teachers are asked about first.
pub type Overruled = rule(was: Rule, now: Rule) | word(pasted: Text, was: Text, now: Text)

pub fn list_overruled(before: Agreements, after: Agreements) -> List<Overruled> {
  claim every was in before.rules {
    every now in after.rules { not now.reverses(was) or result.has(:rule(was, now)) }
  }

  claim every pasted, was in before.words {
    if after.words.get(pasted) is some(now) { now == was or result.has(:word(pasted, was, now)) }
  }

  var listed = before.rules.flat_map(was => {
    after.rules.filter(now => now.reverses(was)).map(now => Overruled.rule(was, now))
  })

  for pasted, was in before.words {
    now = after.words.get(pasted) else continue
    if now != was { listed.push(:word(pasted, was, now)) }
  }

  listed
}
