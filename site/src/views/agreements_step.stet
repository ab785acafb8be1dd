// The step that has what the teachers have agreed for every story. It needs no text.
import messages
import ./agreed_rules { AgreedRules }
import ./agreed_words { AgreedWords }
import ./keep_button { KeepButton }
import ./parts { Intro }

table Say | text: Literal? {
  heading | `Agreements for every story`
  lead    | `When a story comes in just one version, these propose your spellings for it. They change nothing in a story that has two.`
}

Say is translated

pub view AgreementsStep() {
  <div class="stack">
    <Intro heading={say(:heading)} lead={say(:lead)}/>
    <KeepButton/>
    <AgreedRules/>
    <AgreedWords/>
  </div>
}
