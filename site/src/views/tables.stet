// Where a person pastes the tables that the formula's lookups read.
import ../explain/remarks { table_remarks }
import ../explain/tree { Tree }
import ../formula/tables { read_cells }
import ../state

pub view Tables(tree: Tree) {
  if tree.lookups.is_empty() { return }

  <section class="stack">
    <h2>"Its tables"</h2>
    for range in tree.table_ranges() { <Pasted tree={tree} range={range}/> }
  </section>
}

view Pasted(tree: Tree, range: Str) {
  live pasted = state.glossary.note(range).table
  live rows = read_cells(@pasted).size
  live said = table_remarks(tree, range, @pasted)

  written = tree.labels[range]
  spans = tree.lookups.filter(it => it.range == range).map(it => it.span)

  <div class="stack pasted">
    <header class="row">
      <strong>{written}</strong>
      if state.glossary.name_for(range) is some(name) { <span>{name}</span> }
      if not @pasted.is_empty() {
        <small class="muted end">{@rows.with_noun("row", "rows")}</small>
        <button
          class="ghost small"
          aria-label="Remove the table for {written}"
          on.click={state.remove_table(range)}
        >
          "Remove"
        </button>
      }
    </header>
    <textarea
      aria-label="Table for {written}"
      placeholder="Copy these cells in your sheet, and paste them here"
      spellcheck="false"
      autocapitalize="off"
      value={@pasted}
      on.input={state.set_table(range, value)}
      on.focus={state.point_at(spans)}
      on.blur={state.point_at([])}
    ></textarea>
    for why in tree.refusals(range) { <p class="alert warning refusal">{why}</p> }
    if @said.text_warning is some(warning) { <p class="alert warning">{warning}</p> }
    if @said.date_remark is some(remark) { <small class="muted month-first">{remark}</small> }
  </div>
}
