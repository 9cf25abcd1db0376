// Asks whether each defined name in an AND or an OR is one cell or several.
import ../explain/tree { Tree }
import ../formula/names { Extent }
import ../state

pub view Names(tree: Tree) {
  if tree.asked_names.is_empty() { return }

  <section class="stack">
    <h2>"Its defined names"</h2>
    for key in tree.asked_names.keys() { <Question spelling={key} name={tree.asked_names[key]}/> }
    if tree.asked_names.any((key, _) => state.glossary.note(key).extent is :unanswered) {
      <small class="muted">
        "To find out, pick the name in the box to the left of your sheet's formula bar. Until you answer, its values are listed and tried as one cell's."
      </small>
    }
  </section>
}

view Question(spelling: Str, name: Str) {
  live answer = state.glossary.note(spelling).extent

  <div class="row question" class.unanswered={@answer is :unanswered}>
    <p>
      "Is " <strong>{name}</strong>
      if state.glossary.name_for(spelling) is some(friendly) { " ({friendly})" }
      " one cell or several?"
    </p>
    <div class="segmented end">
      for (extent, label) in [(Extent.one_cell, "One cell"), (Extent.several, "Several")]
          key label {
        <button
          aria-label="{label}: {name}"
          aria-pressed={@answer == extent}
          on.click={state.set_extent(spelling, extent)}
        >
          {label}
        </button>
      }
    </div>
  </div>
}
