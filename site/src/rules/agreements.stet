// What the teachers have agreed for every story. Unlike a choice, it belongs to neither side.
import json { Json }
import ./letters { is_spelling }
import ./sites { Neighbor }

// Writes `ours` for `other` beside any of its neighbors, or anywhere if it has none. The forms are
// keys, and one may be empty. A neighbor's `letter` may be several letters.
pub data Rule { ours: Text, other: Text, neighbors: List<Neighbor> = [] }

// Saved work and agreements files call them "places", as the form for a rule does.
pub Rule is Json { neighbors as "places" }

// Whether the rules are about the same two forms, whichever way each goes.
pub fn Rule.shares_forms(self, rule: Rule) -> Bool { @goes_like(rule) or @reverses(rule) }

pub fn Rule.goes_like(self, rule: Rule) -> Bool { @ours == rule.ours and @other == rule.other }

pub fn Rule.reverses(self, rule: Rule) -> Bool { @ours == rule.other and @other == rule.ours }

pub fn Rule.has_two_forms(self) -> Bool {
  @ours != @other and [@ours, @other].all(form => form.is_empty() or is_spelling(form))
}

pub fn Rule.has_clear_neighbors(self) -> Bool {
  @neighbors.all(it => if it.position.has_letters() {
    is_spelling(it.letter)
  } else {
    it.letter == ""
  })
}

pub type Agreements {
  pub readonly rules: List<Rule> = [],
  // Our spelling for each pasted one, as keys.
  pub words: Map<Text, Text> = Map(),
}
  // Two forms have one rule at most.
  // allow(slow-guard): an alphabet has a few dozen rules.
  claim every later in 0..@rules.size {
    every earlier in 0..later { not @rules[earlier].shares_forms(@rules[later]) }
  }

pub Agreements is Json

pub fn Agreements.new() -> Agreements { Agreements {} }

pub fn Agreements.rule_like(self, rule: Rule) -> Rule? {
  @rules.first_where(it => it.shares_forms(rule))
}

// The rule takes the place of any that its two forms have.
pub fn Agreements.put_rule(edit self, rule: Rule) {
  claim every it: Rule {
    @rules.has(it) == (it == rule or ((old @rules).has(it) and not it.shares_forms(rule)))
  }

  claim identical(@words, old @words)

  if @rules.find_where(it => it.shares_forms(rule)) is some(at) {
    @rules[at] = rule
  } else {
    @rules.push(rule)
  }
}

pub fn Agreements.remove_rule(edit self, rule: Rule) {
  claim every it: Rule {
    @rules.has(it) == ((old @rules).has(it) and not it.shares_forms(rule))
  }

  claim identical(@words, old @words)

  if @rules.find_where(it => it.shares_forms(rule)) is some(at) { _ = @rules.remove(at) }
}
