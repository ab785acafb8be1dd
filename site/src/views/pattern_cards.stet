// The step where a form is chosen for each pattern, with the evidence in view.
import messages
import ../rules/choices { Ruling, side_chosen }
import ../rules/patterns { Evidence, Pattern }
import ../rules/ticks { is_held, offer_at }
import ../workspace
import ./parts { Chooser, Intro, ShowAll, Tiles, shown_of }
import ./wording { form_name, objection, pattern_name, neighbor_phrases, quoted }

table Say                     | text: Literal? {
  heading                     | `Settle each convention once`
  lead                        | `These substitutions turn up in two or more different words. A form that you choose is used in all of its examples. Press it again to take the choice back.`
  no_patterns                 | `No substitution turns up in two different words, so there are no patterns to settle.`
  undecided                   | `Not decided`
  decided                     | `Decided`
  word_by_word(other: Text)   | `This choice holds only for these words. Both versions have {other} in at least as many counterexamples as there are examples.`
  examples(count: Int)        | `{count, plural, one {# example} other {# examples}}`
  counterexamples(count: Int) | `{count, plural, =0 {No counterexamples among the paired words} one {# counterexample} other {# counterexamples}}`
  here_too(form: Text)        | `Use {form} here too`
  exempt                      | `Exempt`
  goes_along                  | `Follows your choice`
}

Say is translated

pub view PatternsStep() {
  <div class="stack">
    <Intro heading={say(:heading)} lead={say(:lead)}/>
    if workspace.found.patterns.is_empty() { <p class="empty">{say(:no_patterns)}</p> }
    for pattern in workspace.found.patterns { <PatternCard pattern={pattern}/> }
  </div>
}

view PatternCard(pattern: Pattern) {
  live chosen = side_chosen(workspace.chosen.patterns, pattern.forms)

  <article class="card stack pattern">
    <header>
      <h3>{pattern_name(pattern.forms)}</h3>
      <span class="status" class.primary={@chosen is not none}>
        {say(if @chosen is none { :undecided } else { :decided })}
      </span>
      <ul class="places">
        for phrase in neighbor_phrases(pattern.neighbors) { <li>{phrase}</li> }
      </ul>
    </header>
    <Chooser
      label={pattern_name(pattern.forms)}
      forms={pattern.forms.map(form => form_name(form))}
      chosen={@chosen}
      on.choose={workspace.choose_pattern(pattern.forms, value)}
    />
    if @chosen is some(side) and pattern.holds_word_by_word(side) {
      <p class="alert">{say(:word_by_word(quoted(pattern.forms.get(side.other()))))}</p>
    }
    <EvidenceList
      class="examples"
      heading={say(:examples(pattern.examples.size))}
      all={pattern.examples}
    >
      view note(_) {}
    </EvidenceList>
    <EvidenceList
      class="counterexamples"
      heading={say(:counterexamples(pattern.counterexamples.size))}
      all={pattern.counterexamples}
    >
      view note(evidence) {
        <small>{objection(pattern.forms, evidence.site.found)}</small>
        if @chosen is some(side) {
          <HereToo evidence={evidence} ruling={Ruling { forms: pattern.forms, side }}/>
        }
      }
    </EvidenceList>
  </article>
}

view HereToo(evidence: Evidence, ruling: Ruling) {
  (offer, extensions) = offer_at(workspace.found, workspace.chosen, evidence, ruling) else return

  if offer.basis == :beside_example {
    <span class="badge">{say(:goes_along)}</span>
    return
  }

  <label>
    <input
      type="checkbox"
      checked={workspace.chosen.extensions.has(extensions[0])}
      on.change={workspace.set_extended(extensions, checked)}
    />
    {say(:here_too(quoted(ruling.chosen())))}
  </label>
}

view EvidenceList(heading: Str, all: List<Evidence>, note: view(Evidence), ...div) {
  var shows_all = false

  <div ...>
    <div class="row">
      <h4>{heading}</h4>
      <ShowAll count={all.size} shows_all={edit @shows_all}/>
    </div>
    <ul class="evidence">
      for at, evidence in shown_of(all, @shows_all) key at {
        <li>
          <Tiles columns={workspace.found.words[evidence.word].columns} focus={evidence.site}/>
          note(evidence)
          if is_held(workspace.found, workspace.chosen, evidence) {
            <span class="badge">{say(:exempt)}</span>
          }
        </li>
      }
    </ul>
  </div>
}
