// The choice of one shape for the finished text's apostrophes.
import messages
import ../rules/shapes { Shape }
import ../workspace

table Say     | text: Literal? {
  apostrophes | `Apostrophes`
  as_pasted   | `As pasted`
  straight    | `Straight`
  curly       | `Curly`
  exempt_stay | `Exempt words keep their own.`
}

Say is translated

table name_of(shape: Shape) -> Say {
  :as_pasted => :as_pasted
  :straight  => :straight
  :curly     => :curly
}

pub view ShapePicker() {
  <div class="row">
    <small class="muted">{say(:apostrophes)}</small>
    <div class="segmented" role="group" aria-label={say(:apostrophes)} style.flex-wrap="wrap">
      for shape in Shape.all {
        <button
          aria-label={say(name_of(shape))}
          aria-pressed={workspace.shape == shape}
          on.click={workspace.set_shape(shape)}
        >
          {say(name_of(shape))}
          if shape.mark is some(mark) { <span lang="qu">"({mark})"</span> }
        </button>
      }
    </div>
    if workspace.shape != :as_pasted and not workspace.chosen.exempt.is_empty() {
      <small class="muted">{say(:exempt_stay)}</small>
    }
  </div>
}
