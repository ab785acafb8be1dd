// The step where names and local words are put out of the patterns' reach.
import messages
import widgets/combobox { MultiSelect, Option }
import ../rules/names { is_in_story, likely_names, read_entries }
import ../rules/tokens { Token }
import ../workspace
import ./parts { Intro }

table Say                  | text: Literal? {
  heading                  | `Leave names and local words as they are`
  lead                     | `An exempt word stays exactly as written, whatever else you choose. If the versions differ only in how they spell it, the text gets the spelling that you exempt.`
  exempt                   | `Words to keep as written`
  hint                     | `Type a word and press Enter. End it with a hyphen to cover its suffixes too: «Qosqo-» covers «Qosqopi».`
  not_found(entries: Text) | `Not in this story: {entries}`
  names                    | `These look like names`
  no_names                 | `No word has a capital in the middle of a sentence.`
}

Say is translated

pub view ExemptStep() {
  live names = likely_names(workspace.found.passages)
  live missing = workspace.chosen.exempt
    .filter((key, _) => not is_in_story(key, workspace.found.passages))
    .values()

  <div class="stack">
    <Intro heading={say(:heading)} lead={say(:lead)}/>
    <div class="card stack">
      <label for="exempt">{say(:exempt)}</label>
      <MultiSelect
        id="exempt"
        spellcheck="false"
        allows_custom={true}
        options={[]}
        chosen={workspace.chosen.exempt.map((_, entry) => Option { value: entry, label: entry })}
        on.change={workspace.set_exempt_list(
          value.flat_map(it => read_entries(it.value, workspace.groups))
        )}
      />
      <small class="muted">{say(:hint)}</small>
      if not @missing.is_empty() {
        <p class="alert warning" role="status">{say(:not_found(@missing.join(", ")))}</p>
      }
    </div>
    <div class="card">
      <fieldset>
        <legend>{say(:names)}</legend>
        if @names.is_empty() { <p class="muted">{say(:no_names)}</p> }
        <ExemptBoxes words={@names}/>
      </fieldset>
    </div>
  </div>
}

pub view ExemptBoxes(words: List<Token>) {
  <div class="row" style.gap="0.5rem 1.5rem">
    for word in words key word.key {
      <label lang="qu">
        <input
          type="checkbox"
          checked={workspace.chosen.is_exempt(word)}
          on.change={workspace.set_exempt(word, checked)}
        />
        {word.text}
      </label>
    }
  </div>
}
