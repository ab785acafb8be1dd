// Names the words that the shared text spells in more than one way.
import messages
import ../rules/split_words { SplitWord }
import ./wording { spellings_of }

table Say             | text: Literal? {
  heading(count: Int) | `{count, plural, one {# word is spelled in more than one way} other {# words are spelled in more than one way}}`
}

Say is translated

pub view SplitWords(words: Map<Text, SplitWord>) {
  if words.is_empty() { return }
  <div class="card stack split-words" style.gap="0.6rem" tabindex="-1">
    <h3>{say(:heading(words.size))}</h3>
    <ul>
      for name, word in words key name {
        <li class="row"><span lang="qu">{spellings_of(word)}</span></li>
      }
    </ul>
  </div>
}
