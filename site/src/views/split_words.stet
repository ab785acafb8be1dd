// Names the words that the shared text spells in more than one way, and offers one for each. Where
// two spellings may be different words, it asks.
import messages
import ../rules/choices { Answer, WholeSpelling }
import ../rules/lookalikes { Lookalikes }
import ../rules/split_words { SplitWord }
import ../workspace
import ./wording { quoted, spellings_of }

table Say                    | text: Literal? {
  heading(count: Int)        | `{count, plural, one {# word is spelled in more than one way} other {# words are spelled in more than one way}}`
  lead                       | `One press gives a word the same spelling at every place, and each keeps its capitals. If they’re really different words, exempt one.`
  throughout(spelling: Text) | `Use {spelling} throughout`
  question                   | `One word, or two?`
  question_lead              | `The versions differ by these words at one place, and the text still has both.`
  different                  | `They are different words`
}

Say is translated

pub view SplitWords(words: Map<Text, SplitWord>) {
  if words.is_empty() { return }
  <div class="card stack split-words" style.gap="0.6rem" tabindex="-1">
    <h3>{say(:heading(words.size))}</h3>
    <p class="muted">{say(:lead)}</p>
    <ul class="word-rows">
      for name, word in words key name {
        spelling = word.preferred(workspace.chosen, workspace.groups)
        <li class="row">
          <span lang="qu">{spellings_of(word, workspace.shape)}</span>
          <button on.click={workspace.choose_spelling(WholeSpelling { word: name, spelling })}>
            {say(:throughout(quoted(workspace.shape.write(word.spellings[spelling]))))}
          </button>
        </li>
      }
    </ul>
  </div>
}

pub view Questions(pairs: List<Lookalikes>) {
  if pairs.is_empty() { return }
  <div class="card stack lookalikes" style.gap="0.6rem" tabindex="-1">
    <h3>{say(:question)}</h3>
    <p class="muted">{say(:question_lead)}</p>
    <ul class="word-rows">
      for pair in pairs {
        spellings = spellings_of(pair.together, workspace.shape)
        <li class="row">
          <span lang="qu">{spellings}</span>
          <div class="row" role="group" aria-label={spellings}>
            <button on.click={workspace.answer(Answer { choice: pair.choice, is_one_word: true })}>
              {say(:throughout(quoted(workspace.shape.write(pair.spelling))))}
            </button>
            <button on.click={workspace.answer(Answer { choice: pair.choice, is_one_word: false })}>
              {say(:different)}
            </button>
          </div>
        </li>
      }
    </ul>
  </div>
}
