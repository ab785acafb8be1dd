// The page's state: the saved work, its undo history, and the comparison that follows from it.
import json { Json }
import storage
import extra/undo
import ./rules/agreements { Agreements, Rule }
import ./rules/agreements_file { AgreementsFile }
import ./rules/choices { Answer, Choices, Extension, Press, WholeSpelling, choose }
import ./rules/comparison { compare }
import ./rules/keeping { finished_from_one, finished_from_two, keep }
import ./rules/letters { usual_groups }
import ./rules/progress { is_all_decided }
import ./rules/proposals {
  Decision, Decisions, Proposal, list_proposals, read_alone, settle_alone, still_open,
}
import ./rules/shapes { Shape }
import ./rules/sides { Both, Forms, Side }
import ./rules/tokens { Token }

data Work {
  texts: Both<Text> = Both { a: "", b: "" },
  groups: List<Text> = usual_groups,
  choices: Choices = Choices {},
  agreements: Agreements = Agreements(),
  // The presses for a story that has one version.
  decisions: Decisions = Map(),
  // The shape that the finished text gives its apostrophes.
  shape: Shape = :as_pasted,
}

Work is Json

fn Work.declare(edit self, groups: [Text]) {
  @choices.extensions = @choices.extensions.filter_map(it => it.regrouped(@groups, groups))
  @groups = groups
}

fn Work.exempt_only(edit self, entries: [Text]) {
  @choices.exempt.clear()
  for entry in entries { @choices.add_exempt(entry) }
}

var history = undo.History<Work>.new(max_steps: 200)

// The text that was last typed in. A burst of typing is undone as one step.
var typing_in: Side? = none

live saved = storage.slot("work", Work {}, on.outside_change: follow_other_tab())

// Saved work that can't be read is left as it is, and the work goes on here meanwhile.
var unsaved = Work {}
pub live is_unreadable = @saved.is_unreadable
live current = if @is_unreadable { @unsaved } else { @saved.value }

pub live texts = @current.texts
pub live groups = @current.groups
pub live chosen = @current.choices
pub live agreed = @current.agreements
pub live shape = @current.shape
pub live found = compare(@texts, @groups)

// The boxes that have text.
pub live versions = Side.all.filter(side => not @texts.get(side).is_blank())
pub live is_fresh = @current == Work {}
pub live can_undo = @history.can_undo()
pub live can_redo = @history.can_redo()

// These are for a story that has one version.
pub live has_one_text = @versions.size == 1
pub live decisions = @current.decisions
live alone = read_alone(if @versions is [side] { @texts.get(side) } else { "" }, @groups)
live proposed = list_proposals(@alone, @chosen, @agreed)
pub live open_proposals = still_open(@proposed, @decisions)
pub live lone_places = settle_alone(@alone, @chosen, @decisions)

pub live is_decided = match @versions.size {
  0 => false
  1 => @open_proposals.is_empty()
  else => is_all_decided(@found, @chosen)
}

// Returns none until everything is decided.
pub fn agreements_if_kept() -> Agreements? {
  if not @is_decided { return none }
  story = if @has_one_text {
    finished_from_one(@lone_places, @chosen, @shape)
  } else {
    finished_from_two(@found, @chosen, @shape)
  }

  keep(@agreed, story, @chosen, @groups)
}

// Cutting or typing over a selection begins a new burst, so that Undo can bring it back.
pub fn type_text(side: Side, text: Str) {
  if @typing_in != side or count_removed(@texts.get(side), text) > 1 { @history.record(@current) }

  @typing_in = side
  if @is_unreadable {
    @unsaved.texts.get(side) = text
  } else {
    @saved.change(work => work.texts.get(side) = text)
  }
}

pub fn begin_typing() { @typing_in = none }

// Returns how many characters an edit at one place has taken out.
fn count_removed(was: Str, now: Str) -> Int {
  start = was.common_prefix(now).size
  was[start..].char_count() - was[start..].common_suffix(now[start..]).char_count()
}

pub fn set_texts(texts: Both<Text>) {
  change(work => {
    work.texts = texts
    work.decisions.clear()
  })
}

// The letter groups, the shape, the agreements and most choices carry over.
pub fn next_story() {
  change(work => {
    work.texts = Both { a: "", b: "" }
    work.decisions.clear()
    work.choices = work.choices.for_next_story(work.groups)
  })
}

pub fn set_text(side: Side, text: Str) { change(work => work.texts.get(side) = text) }

pub fn set_groups(groups: [Text]) { change(work => work.declare(groups)) }

pub fn set_base(side: Side) { change(work => work.choices.base = side) }

pub fn set_shape(shape: Shape) { change(work => work.shape = shape) }

pub fn choose_pattern(forms: Forms, side: Side?) {
  change(work => choose(edit work.choices.patterns, forms, side))
}

pub fn choose_word(forms: Forms, side: Side?) {
  change(work => work.choices.choose_word(forms, side))
}

pub fn set_extended(extensions: [Extension], is_extended: Bool) {
  change(work => work.choices.set_extended(extensions, is_extended))
}

pub fn choose_spelling(spelling: WholeSpelling) {
  change(work => work.choices.spellings.push(spelling))
}

pub fn answer(given: Answer) { change(work => work.choices.answers.push(given)) }

pub fn take_back(press: Press) { change(work => work.choices = work.choices.without(press)) }

pub fn set_exempt(word: Token, is_exempt: Bool) {
  change(work => if is_exempt {
    work.choices.add_exempt(word.text)
  } else {
    work.choices.remove_exempt(word)
  })
}

pub fn set_exempt_list(entries: [Text]) { change(work => work.exempt_only(entries)) }

pub fn file() -> AgreementsFile {
  AgreementsFile { agreements: @agreed, groups: @groups, exempt: @chosen.exempt.values() }
}

pub fn use_file(opened: AgreementsFile) {
  change(work => {
    work.agreements = opened.agreements
    work.declare(opened.groups)
    work.exempt_only(opened.exempt)
  })
}

pub fn set_agreements(agreements: Agreements) { change(work => work.agreements = agreements) }

// A rule that keeps its two forms keeps its place in the list.
pub fn put_rule(rule: Rule, edited: Rule?) {
  change(work => {
    if edited is some(was) and not was.shares_forms(rule) { work.agreements.remove_rule(was) }
    work.agreements.put_rule(rule)
  })
}

pub fn remove_rule(rule: Rule) { change(work => work.agreements.remove_rule(rule)) }

pub fn put_word(pasted: Text, ours: Text, edited: Text?) {
  change(work => {
    if edited is some(was) { _ = work.agreements.words.swap_remove(was) }
    work.agreements.words[pasted] = ours
  })
}

pub fn remove_word(pasted: Text) {
  change(work => _ = work.agreements.words.swap_remove(pasted))
}

pub fn accept(accepted: [Proposal]) {
  change(
    work => for it in accepted { work.decisions[it.word] = Decision { spelling: it.spelling } }
  )
}

pub fn leave(word: Text) {
  change(work => work.decisions[word] = Decision { spelling: word })
}

pub fn use_typed(word: Text, spelling: Text) {
  change(work => work.decisions[word] = Decision { spelling, is_typed: true })
}

pub fn take_back_decision(word: Text) { change(work => _ = work.decisions.swap_remove(word)) }

pub fn start_over() { change(work => work = Work {}) }

// Saves what's on the page in place of the work that can't be read.
pub fn start_afresh() {
  // Another tab may have saved since the question was asked.
  if not @is_unreadable { return }
  @saved.set(@unsaved)
  if not @saved.has_failed { @unsaved = Work {} }
}

pub fn undo_step() {
  var work = copy @current
  if @history.undo(edit work) { save(work) }
}

pub fn redo_step() {
  var work = copy @current
  if @history.redo(edit work) { save(work) }
}

fn change(make_change: fn(edit Work)) {
  var work = copy @current
  @history.change(edit work, make_change)
  save(work)
}

fn save(work: Work) {
  @typing_in = none
  if @is_unreadable { @unsaved = work } else { @saved.set(work) }
}

// Undo is forgotten, or it would erase what the other tab has saved.
fn follow_other_tab() {
  if not @is_unreadable { @unsaved = Work {} }
  @typing_in = none
  @history.clear()
}
