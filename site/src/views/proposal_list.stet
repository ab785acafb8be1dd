// The open proposals for a story that has one version, each with the presses that settle it.
import messages
import ../rules/proposals { Proposal }
import ../rules/tokens { read_word }
import ../workspace
import ./parts { SpellingField }
import ./wording { rule_name, word_name }

table Say                 | text: Literal? {
  open(count: Int)        | `Still open: {count, plural, one {# proposal} other {# proposals}}.`
  all_decided             | `No proposal is open, so everything is decided.`
  heading                 | `What your agreements propose`
  lead                    | `A proposal is a guess, so read it first. Your press holds at every place of the word, and each keeps its capitals.`
  accept_all              | `Accept all`
  places(count: Int)      | `{count, plural, one {# place} other {# places}}`
  by_word(word: Text)     | `Agreed word: {word}`
  by_rule(rule: Text)     | `Rule: {rule}`
  accept                  | `Accept`
  accept_it(change: Text) | `Accept: {change}`
  leave                   | `Leave as it is`
  leave_it(word: Text)    | `Leave as it is: {word}`
  own                     | `Your own spelling`
  own_for(word: Text)     | `Your own spelling for {word}`
  use_own                 | `Use`
  use_own_for(word: Text) | `Use your spelling for {word}`
  needs_word              | `Your spelling has to be one word.`
}

Say is translated

pub view ProposalList() {
  live open = workspace.open_proposals

  <div class="stack" tabindex="-1">
    <p class="status" class.success={@open.is_empty()} style.white-space="normal">
      {say(if @open.is_empty() { :all_decided } else { :open(@open.size) })}
    </p>
    if not @open.is_empty() {
      <div class="card stack proposals" style.gap="0.6rem" tabindex="-1">
        <div class="row">
          <h3>{say(:heading)}</h3>
          <button class="end" on.click={workspace.accept(@open)}>{say(:accept_all)}</button>
        </div>
        <p class="muted">{say(:lead)}</p>
        <ul class="word-rows">
          for proposal in @open { <ProposalRow proposal={proposal}/> }
        </ul>
      </div>
    }
  </div>
}

view ProposalRow(proposal: Proposal) {
  var typed = ""
  var is_refused = false
  live change = "{proposal.was} → {workspace.shape.write(proposal.now)}"

  fn use_typed() {
    spelling = read_word(@typed, workspace.groups)
    @is_refused = spelling is none
    workspace.use_typed(proposal.word, spelling else return)
  }

  <li class="row">
    <div class="about">
      <div>
        <b lang="qu">{@change}</b>" "<span class="muted">{say(:places(proposal.places))}</span>
      </div>
      for reason in reasons_for(proposal) { <small class="muted">{reason}</small> }
    </div>
    <div class="row answers">
      <button aria-label={say(:accept_it(@change))} on.click={workspace.accept([proposal])}>
        {say(:accept)}
      </button>
      <button aria-label={say(:leave_it(proposal.was))} on.click={workspace.leave(proposal.word)}>
        {say(:leave)}
      </button>
      <form on.submit={use_typed()}>
        <SpellingField
          aria-label={say(:own_for(proposal.was))}
          placeholder={say(:own)}
          text={edit @typed}
        />
        <button aria-label={say(:use_own_for(proposal.was))}>{say(:use_own)}</button>
      </form>
    </div>
    if @is_refused {
      <p class="alert warning" role="alert">{say(:needs_word)}</p>
    }
  </li>
}

fn reasons_for(proposal: Proposal) -> List<Text> {
  if proposal.rules.is_empty() {
    return [say(:by_word(word_name(proposal.word, proposal.spelling)))]
  }

  proposal.rules.map(rule => say(:by_rule(rule_name(rule))))
}
