// The table of buried constants.
import extra/data_table

import ../explain/constants { Constant }
import ../state

const columns = [
  data_table.column("amount", "Number", width: 130),
  data_table.column("job", "What it does", cell_class: "wrap", has_data: false),
  data_table.column("places", "Typed in", width: 110, has_data: false),
]

pub view Buried(constants: List<Constant>) {
  live table = data_table.table(constants, row => "{row.amount}", columns, is_paged: false)

  <p class="lead">
    "These numbers are typed into the formula, where nobody looking at the sheet will see them. If one might change, give it a labeled cell of its own."
  </p>
  <data_table.Table
    table={@table}
    label="Buried constants"
    empty="There are no buried constants."
    class="listing"
  >
    view row(index, row) {
      <data_table.TableRow
        table={@table}
        index={index}
        row={row}
        cell={ConstantCell}
        on.pointerenter={state.point_at(row.record.spans)}
        on.focusin={state.point_at(row.record.spans)}
        on.pointerleave={state.point_at([])}
        on.focusout={state.point_at([])}
      />
    }
  </data_table.Table>
}

view ConstantCell(constant: Constant, field: Text) {
  places = constant.spans.size

  match field {
    "amount" => <strong>{constant.shown}</strong>
    "job" => "{constant.jobs.join(" · ")}"
    else => <span class="badge" class.warning={places > 1} tabindex="0">
      {places.with_noun("place", "places")}
    </span>
  }
}
