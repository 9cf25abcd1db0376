// The copying preview.
import browser
import fields
import icons { Icon }
import extra/data_table

import ../explain/copying { Fate, Move, copied_formula }
import ../explain/distance { read_distances }
import ../explain/footprint { Footprint }
import ../explain/tree { Tree }
import ../formula/address
import ../state
import ./little_sheet { Legend, LittleSheet }

var rows_down: Text? = "1"
var columns_right: Text? = "0"
pub live distances = read_distances(@rows_down, @columns_right)

pub view Preview(tree: Tree, moves: [Move]) {
  <div class="stack">
    <p class="lead">
      "When a formula is copied, every row and column without a $ moves with it. That's right for the cells in its own row, and seldom for a shared rate or table."
    </p>
    <div class="row distances">
      <DistanceField label="Rows down" typed={edit @rows_down}/>
      <DistanceField label="Columns right" typed={edit @columns_right}/>
      <label>
        "Its own row"
        <input
          type="number"
          min="1"
          placeholder={
            if state.guessed_row is :known(row) { "probably {row}" } else { "not known" }
          }
          value={state.stated_row}
          on.change={state.set_row(value)}
        />
      </label>
    </div>
    if state.guessed_row is :tied(rows) { <RowQuestion rows={rows}/> }
    if @distances is :unusable(complaints) {
      for complaint in complaints { <p class="alert danger" role="alert">{complaint}</p> }
    } else {
      <Verdicts tree={tree} moves={moves}/>
    }
  </div>
}

// A number box says that it's empty when it holds something like "1-", so `typed` is none then.
view DistanceField(label: Str, edit typed: Text?) {
  fn store(text: Str, heard: Event?) {
    is_garbled = heard?.target?.as<HTMLInputElement>()?.validity.bad_input == true
    @typed = if is_garbled { none } else { text }
  }

  <label>
    {label}
    <input
      type="number"
      value={@typed else ""}
      on.mount={@typed = @typed else ""}
      on.input={store(value, browser.event_of(event.handle))}
    />
  </label>
}

view Verdicts(tree: Tree, moves: [Move]) {
  live worries = moves.filter(move => move.fate.is_worrying)

  <h2>"The copy would read"</h2>
  <p class="copy">
    for i, stretch in copied_formula(tree.source, moves) key i {
      if stretch.fate is some(fate) {
        <span class="reference-{tone(fate)}">{stretch.text}</span>
      } else {
        {stretch.text}
      }
    }
  </p>
  if not @worries.is_empty() {
    <header class="row">
      <h2>"Did you mean these to move?"</h2><div class="end"><Legend/></div>
    </header>
  }
  <ul class="worries" tabindex="-1">
    for move in @worries key address.write(move.before) { <Worry move={move}/> }
  </ul>
  <h2>"Every reference"</h2>
  <References moves={moves}/>
}

view RowQuestion(rows: [Int]) {
  <div class="row question" class.unanswered={state.stated_row is none}>
    <p>"Which row is the formula in? Press one, or type another in “Its own row”."</p>
    for row in rows {
      <button aria-pressed={state.stated_row == row} on.click={state.set_row(row)}>
        "Row {row}"
      </button>
    }
  </div>
}

table tone(fate: Fate) -> Literal {
  :stays                              => "success"
  :follows or :sidesteps              => "muted"
  :may_drift or :drifts or :stretches => "warning"
  :breaks                             => "danger"
}

view Worry(move: Move) {
  before = address.write(move.before)

  <li>
    <h3>
      {state.glossary.reference_name(move.before) else before} " " <FateBadge fate={move.fate}/>
    </h3>
    <code>"{before} → {move.after_text()}"</code>
    <LittleSheet
      footprint={Footprint(move.before, move.after)}
      label="{before} becomes {move.after_text()}"
    />
    if move.after is some(after) and state.glossary.reference_name(after) is some(impostor) {
      <p class="warning">"The copy would read " <strong>{impostor}</strong> " in its place."</p>
    }
    if move.fate is not :may_drift {
      <button on.click={state.anchor(move)}>
        <Icon name={icons.anchor}/>"Anchor as {address.write(move.before.anchored())}"
      </button>
    }
  </li>
}

view FateBadge(fate: Fate) { <span class="badge {tone(fate)}">{fate.title}</span> }

data ReferenceRow { before: Text, after: Text, name: Text, fate: Fate }
ReferenceRow is fields.Fields

const columns = [
  data_table.column("before", "Now"),
  data_table.column("after", "In the copy"),
  data_table.column("name", "Name"),
  data_table.column("fate", "What happens"),
]

view References(moves: [Move]) {
  live rows = moves.map(move => ReferenceRow {
    before: address.write(move.before),
    after: move.after_text(),
    name: state.glossary.reference_name(move.before) else "",
    fate: move.fate,
  })

  live table = data_table.table(@rows, row => row.before, columns, is_paged: false)

  <data_table.Table
    table={@table}
    label="References"
    empty="This formula has no addresses that could move."
    class="listing"
  >
    view cell(row, field) {
      if field == "fate" { <FateBadge fate={row.fate}/> } else { {@table.cell_text(row, field)} }
    }
  </data_table.Table>
}
