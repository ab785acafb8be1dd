// Works out how the agreements would spell a word. Words come and go here as keys.
import ./agreements { Agreements, Rule }
import ./form_reading { breaks_into, has_vowel_at, is_read_as, is_u_form }
import ./groups { split_letters }
import ./letters { Letter, key_text }
import ./respelling { Exchange, exchanged, without_overlaps }
import ./sites { Neighbor, find_runs, spells }
import ./spans { Span }
import ./tokens { read_word }

// `rules` are those that changed something. An agreed word has none.
pub data Agreed { spelling: Text, rules: List<Rule> = [] }

pub fn agreed_spelling(key: Text, agreements: Agreements, groups: [Text]) -> Agreed {
  // An agreed word outranks every rule.
  claim if agreements.words.get(key) is some(spelling) {
    result == Agreed { spelling }
  } else {
    result == by_rules(key, agreements.rules, groups)
  }

  if agreements.words.get(key) is some(spelling) { return Agreed { spelling } }
  by_rules(key, agreements.rules, groups)
}

pub fn by_rules(key: Text, rules: [Rule], groups: [Text]) -> Agreed {
  // The word stays, or else some of its whole letters give way to our forms for them.
  claim result.spelling == key or any made: List<Exchange> {
    letters = split_letters(key, groups)
    result.spelling == exchanged(letters, made, :keys) and are_ruled(made, letters, rules, groups)
  }

  if not rules.any(rule => key.contains(rule.other)) { return Agreed { spelling: key } }
  letters = split_letters(key, groups)

  // Read by itself, a word such as "q''aq'" seems to hold a quotation, and so isn't one word.
  if letters.any(it => it.closes_quote) { return Agreed { spelling: key } }
  made = exchanges_by(rules, letters, groups)
  spelling = rewritten(letters, made)
  if made.is_empty() or read_word(spelling, groups) is none { return Agreed { spelling: key } }
  used = made.map(it => Rule { ours: it.form, other: key_text(letters[it.span.from..it.span.to]) })
  Agreed { spelling, rules: rules.filter(rule => used.any(it => it.goes_like(rule))) }
}

// Whether each exchange is a rule's, and no letter is in two of them.
spec fn are_ruled(made: [Exchange], letters: [Letter], rules: [Rule], groups: [Text]) -> Bool {
  (every it in made { is_ruled(it, letters, rules, groups) })
    and every at in 1..made.size { made[at - 1].span.to <= made[at].span.from }
}

spec fn is_ruled(exchange: Exchange, letters: [Letter], rules: [Rule], groups: [Text]) -> Bool {
  any rule in rules {
    follows(exchange, rule, letters, groups) and every other in rules {
      other == rule or spares_own_form(exchange.span, other, letters, groups)
    }
  }
}

// Whether changing these letters takes all or none of each run that's read as the rule's own form.
// Of a consonant and u before a vowel, it may take none.
spec fn spares_own_form(changed: Span, rule: Rule, letters: [Letter], groups: [Text]) -> Bool {
  (from, to) = (changed.from, changed.to)
  every start in 0..min(to, letters.size) {
    every end in max(start, from) + 1..=letters.size {
      if rule.ours.size > 0 and spells(letters.map(it => it.key.bytes), start, end, rule.ours) {
        if is_u_form(rule.ours, rule.other, groups) {
          not has_vowel_at(letters, end)
        } else {
          from <= start and end <= to
        }
      }
    }
  }
}

// Whether the exchange writes the rule's form for whole letters that are read as its other one.
spec fn follows(exchange: Exchange, rule: Rule, letters: [Letter], groups: [Text]) -> Bool {
  exchange.form == rule.ours
    and exchange.span.to <= letters.size
    and letters[exchange.span.from..exchange.span.to].flat_map(it => it.key.bytes) == rule.other
    and (not is_u_form(rule.other, rule.ours, groups) or has_vowel_at(letters, exchange.span.to))
}

// Neighbors are judged in the word as pasted, and then once more in the word as respelled.
fn exchanges_by(rules: [Rule], letters: [Letter], groups: [Text]) -> List<Exchange> {
  claim are_ruled(result, letters, rules, groups)

  first = first_of_overlapping(wanted_exchanges(rules, letters, groups, (rule, run) => {
    is_called_for(rule, letters, run)
  }))

  if first.is_empty() { return first }

  // It's read afresh, since a new letter may have made a group with an old one. The second look
  // changes only letters that the rule may change in both readings.
  respelled = split_letters(rewritten(letters, first), groups)
  second = wanted_exchanges(rules, letters, groups, (rule, pasted) => {
    if first.any(made => clashes(made, pasted)) { return false }
    earlier = first.filter(made => made.span.to <= pasted.from)
    start = rewritten(letters[..pasted.from], earlier).size
    not changeable_runs(rule, rules, respelled, groups, run => {
      key_text(respelled[..run.from]).size == start and is_called_for(rule, respelled, run)
    }).is_empty()
  })

  first_of_overlapping(first + second)
}

fn wanted_exchanges(
  rules: [Rule],
  letters: [Letter],
  groups: [Text],
  is_wanted: fn(Rule, Span) -> Bool,
) -> List<Exchange> {
  claim every it in result { is_ruled(it, letters, rules, groups) }

  key = key_text(letters)
  var wanted = List<Exchange>()
  for rule in rules {
    if not key.contains(rule.other) { continue }
    for span in changeable_runs(rule, rules, letters, groups, run => is_wanted(rule, run)) {
      wanted.push(Exchange { span, form: rule.ours })
    }
  }

  wanted
}

// Returns the wanted runs that are read as the rule's other form. It leaves out any that's a part
// of its own form already, and any whose change would break into another rule's.
fn changeable_runs(
  rule: Rule,
  rules: [Rule],
  letters: [Letter],
  groups: [Text],
  is_wanted: fn(Span) -> Bool,
) -> List<Span> {
  claim every run in result {
    follows(Exchange { span: run, form: rule.ours }, rule, letters, groups)
      and every other in rules {
        other == rule or spares_own_form(run, other, letters, groups)
      }
  }

  ours = runs_of(rule.ours, letters)
  runs_of(rule.other, letters).filter(run => {
    is_read_as(run, letters, rule.other, rule.ours, groups)
      and not ours.any(it => it.contains(run))
      and is_wanted(run)
      and not rules.any(other => other != rule and spoils(run, other, letters, groups))
  })
}

// Whether changing these letters would spoil the rule's own form.
fn spoils(change: Span, rule: Rule, letters: [Letter], groups: [Text]) -> Bool {
  claim result or spares_own_form(change, rule, letters, groups)

  breaks_into(change, letters, rule.ours, rule.other, groups)
}

// The form that has no letter is between any two, and at each end.
fn runs_of(form: Str, letters: [Letter]) -> List<Span> {
  claim every run in result {
    run.to <= letters.size and letters[run.from..run.to].flat_map(it => it.key.bytes) == form
  }

  if form.is_empty() {
    return List.filled_by(letters.size + 1, at => Span { from: at, to: at })
  }

  runs = find_runs(letters, form)
  prove every run in runs {
    letters[run.from..run.to].flat_map(it => it.key.bytes) == form
  } by {
    flat_map_same(
      letters[run.from..run.to],
      it => it.key.bytes,
      letters.map(it => it.key.bytes)[run.from..run.to],
      cell => cell,
    )
  }

  runs
}

fn is_called_for(rule: Rule, letters: [Letter], span: Span) -> Bool {
  rule.neighbors.is_empty() or rule.neighbors.any(it => stands_at(it, letters, span))
}

fn stands_at(neighbor: Neighbor, letters: [Letter], span: Span) -> Bool {
  match neighbor.position {
    :at_start => span.from == 0
    :at_end => span.to == letters.size
    :after => runs_of(neighbor.letter, letters).any(run => run.to == span.from)
    :two_after => runs_of(neighbor.letter, letters).any(run => run.to + 1 == span.from)
    :before => runs_of(neighbor.letter, letters).any(run => run.from == span.to)
    :two_before => runs_of(neighbor.letter, letters).any(run => run.from == span.to + 1)
  }
}

// Of two that overlap, the one that starts first is kept, or else the longer, or else the earlier.
// Letters that are added in front of others don't overlap them.
fn first_of_overlapping(exchanges: [Exchange]) -> List<Exchange> {
  claim every it in result { exchanges.has(it) }
  claim every at in 1..result.size { result[at - 1].span.to <= result[at].span.from }

  without_overlaps(
    exchanges.sorted_by(it => (it.span.from, not it.span.is_empty(), -it.span.size()))
  )
}

// Where letters were dropped, the points before and after them have become one.
fn clashes(made: Exchange, next: Span) -> Bool {
  adds_at_end = next.is_empty() and next.to == made.span.to
  made.span.overlaps(next) or (adds_at_end and (made.span.is_empty() or made.form.is_empty()))
}

fn rewritten(letters: [Letter], exchanges: [Exchange]) -> Text {
  require every it in exchanges { it.span.to <= letters.size }
  claim result == exchanged(letters, exchanges, :keys)

  var key = "", at: Size = 0
  for done, it in exchanges {
    invariant at <= letters.size and at == if done == 0 { 0 } else { exchanges[done - 1].span.to }
    invariant key == exchanged(letters[..at], exchanges[..done], :keys)

    key.add(key_text(letters[at..it.span.from]) + it.form)
    at = it.span.to
  }

  key + key_text(letters[at..])
}
