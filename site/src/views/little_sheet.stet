import ../explain/footprint { Footprint }
import ../formula/address

pub view LittleSheet(footprint: Footprint, label: Str) {
  <div class="sheet" role="img" aria-label={label} style.--columns="{footprint.columns.size}">
    <span class="heading"></span>
    for i, column in footprint.columns key i {
      <span class="heading">{column.map(number => address.column_name(number)) else "…"}</span>
    }
    for row_at, row in footprint.rows key row_at {
      <span class="heading">{row.map(number => "{number}") else "⋮"}</span>
      for column_at in 0..footprint.columns.size {
        <span class="cell-{footprint.coverage(row_at, column_at).name}"></span>
      }
    }
  </div>
}

pub view Legend() {
  <p class="legend">
    <span><i class="cell-lost"></i>"No longer read"</span>
    <span><i class="cell-kept"></i>"Still read"</span>
    <span><i class="cell-gained"></i>"Newly read"</span>
  </p>
}
