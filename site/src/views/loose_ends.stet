// Offers to carry the chosen forms over to the words that they don't reach by themselves.
import messages
import ../rules/loose_ends { loose_ends }
import ../workspace

table Say             | text: Literal? {
  heading(count: Int) | `{count, plural, one {# more word could follow your choices} other {# more words could follow your choices}}`
  lead                | `These lack a pattern’s usual neighbors, or have no partner in the other version. Each stays as it is unless you press it.`
  respell_all         | `Respell them all`
}

Say is translated

pub view LooseEnds() {
  live ends = loose_ends(workspace.found, workspace.chosen)

  if @ends.is_empty() { return }
  <div class="card stack loose-ends" style.gap="0.6rem" tabindex="-1">
    <h3>{say(:heading(@ends.size))}</h3>
    <p class="muted">{say(:lead)}</p>
    <div class="row">
      for end in @ends {
        <button lang="qu" on.click={workspace.set_extended(end.extensions, true)}>
          "{workspace.shape.write(end.now)} → {workspace.shape.write(end.respelled)}"
        </button>
      }
      if @ends.size > 1 {
        <button
          class="link"
          on.click={workspace.set_extended(@ends.flat_map(end => end.extensions), true)}
        >
          {say(:respell_all)}
        </button>
      }
    </div>
  </div>
}
