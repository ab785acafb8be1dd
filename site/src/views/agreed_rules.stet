// The agreed rules, and the dialog that adds or edits one.
import icons { Icon }
import messages
import unicode
import widgets/dialog
import ../rules/agreements { Rule }
import ../rules/letters { key_of }
import ../rules/sites { Neighbor, Position }
import ../workspace
import ./parts { EditOrRemove, FormEnd, SpellingField }
import ./wording { rule_name }

table Say                   | text: Literal? {
  heading                   | `Rules`
  no_rules                  | `There are no rules yet.`
  add_rule                  | `Add a rule`
  edit_rule                 | `Edit the rule`
  ours                      | `Our form`
  other                     | `The other form`
  forms_hint                | `Leave one of them empty for no letter.`
  places                    | `At any of these places`
  place(number: Int)        | `Place {number}`
  letters(number: Int)      | `Letters for place {number}`
  remove_place(number: Int) | `Remove place {number}`
  add_place                 | `Add a place`
  anywhere                  | `Anywhere`
  at_start                  | `At a word’s start`
  at_end                    | `At a word’s end`
  after                     | `After`
  before                    | `Before`
  two_after                 | `Two letters after`
  two_before                | `Two letters before`
  needs_forms               | `A rule needs two different forms, with no spaces or punctuation.`
  needs_letters             | `Type the letters for each place, with no spaces or punctuation.`
  has_rule(rule: Text)      | `These two forms have a rule already, which you can edit: {rule}.`
}

Say is translated

table Spot   | position: Position? | label: Say {
  anywhere   | none                | :anywhere
  at_start   | Position.at_start   | :at_start
  at_end     | Position.at_end     | :at_end
  after      | Position.after      | :after
  before     | Position.before     | :before
  two_after  | Position.two_after  | :two_after
  two_before | Position.two_before | :two_before
}

// A neighbor as it's being typed. The form calls it a place.
data Draft { spot: Spot, letters: Text = "" }

pub view AgreedRules() {
  var is_open = false
  var edited: Rule? = none

  fn open(rule: Rule?) {
    @edited = rule
    @is_open = true
  }

  <div class="card stack agreed-rules" style.gap="0.6rem" tabindex="-1">
    <div class="row">
      <h3>{say(:heading)}</h3>
      <button class="end" on.click={open(none)}><Icon name={icons.plus}/>{say(:add_rule)}</button>
    </div>
    if workspace.agreed.rules.is_empty() { <p class="muted">{say(:no_rules)}</p> }
    <ul class="word-rows">
      for rule in workspace.agreed.rules key (rule.ours, rule.other) {
        <li class="row">
          <span>{rule_name(rule)}</span>
          <EditOrRemove
            name={rule_name(rule)}
            on.change={open(rule)}
            on.remove={workspace.remove_rule(rule)}
          />
        </li>
      }
    </ul>
  </div>
  if @is_open {
    <RuleDialog edited={@edited} on.close={@is_open = false}/>
  }
}

view RuleDialog(edited: Rule?, on.close) {
  var ours: Text = edited?.ours else ""
  var other: Text = edited?.other else ""
  var drafts = drafts_of(edited)
  var refusal: Text? = none
  live title = say(if edited is none { :add_rule } else { :edit_rule })

  fn save() {
    rule = Rule {
      ours: typed_key(@ours),
      other: typed_key(@other),
      neighbors: neighbors_in(@drafts),
    }

    @refusal = refusal_of(rule, edited, workspace.agreed.rule_like(rule))
    if @refusal is not none { return }
    workspace.put_rule(rule, edited)
    on.close()
  }

  <dialog.Dialog aria-label={@title} on.close={on.close()}>
    <form on.submit={save()}>
      <h3>{@title}</h3>
      <label>{say(:ours)}<SpellingField text={edit @ours}/></label>
      <label>{say(:other)}<SpellingField text={edit @other}/></label>
      <small class="muted">{say(:forms_hint)}</small>
      <NeighborFields drafts={edit @drafts}/>
      <FormEnd refusal={@refusal} on.cancel={on.close()}/>
    </form>
  </dialog.Dialog>
}

view NeighborFields(edit drafts: List<Draft>) {
  <fieldset tabindex="-1">
    <legend>{say(:places)}</legend>
    for at, draft in @drafts key at {
      <div class="place">
        <select aria-label={say(:place(at + 1))} value={edit @drafts[at].spot}>
          for spot in Spot.all { <option value={spot.name}>{say(spot.label)}</option> }
        </select>
        if draft.spot.position is some(it) and it.has_letters() {
          <SpellingField aria-label={say(:letters(at + 1))} text={edit @drafts[at].letters}/>
        }

        if @drafts.size > 1 {
          <button
            type="button"
            class="ghost icon"
            aria-label={say(:remove_place(at + 1))}
            on.click={_ = @drafts.remove(at)}
          >
            <Icon name={icons.x}/>
          </button>
        }
      </div>
    }
    <div>
      <button type="button" class="link" on.click={@drafts.push(Draft { spot: :after })}>
        {say(:add_place)}
      </button>
    </div>
  </fieldset>
}

fn typed_key(typed: Str) -> Text { key_of(unicode.trim(typed)) }

fn drafts_of(rule: Rule?) -> List<Draft> {
  if rule is not some(it) or it.neighbors.is_empty() { return [Draft { spot: :anywhere }] }
  it.neighbors.flat_map(neighbor => {
    Spot.all
      .filter(spot => spot.position == neighbor.position)
      .map(spot => Draft { spot, letters: neighbor.letter })
  })
}

// "Anywhere" takes in every other position.
fn neighbors_in(drafts: [Draft]) -> List<Neighbor> {
  var neighbors = Set<Neighbor>()
  for draft in drafts {
    position = draft.spot.position else return []
    letter = if position.has_letters() { typed_key(draft.letters) } else { Text("") }
    neighbors.add(Neighbor { position, letter })
  }

  neighbors.keys()
}

fn refusal_of(rule: Rule, edited: Rule?, existing: Rule?) -> Text? {
  if not rule.has_two_forms() { return say(:needs_forms) }
  if not rule.has_clear_neighbors() { return say(:needs_letters) }
  taken = try existing
  if edited is some(it) and it.shares_forms(taken) {
    none
  } else {
    say(:has_rule(rule_name(taken)))
  }
}
