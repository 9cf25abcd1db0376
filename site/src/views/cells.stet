// Where a person names the cells, tries values in them, and marks the settings.
import extra/data_table

import ../explain/glossary { Mention, mentions }
import ../explain/remarks { date_remark, text_warning }
import ../explain/tree { Tree }
import ../explain/verdict { rounding_warnings, verdict }
import ../state

const columns = [
  data_table.column("written", "Cell", sortable: false, width: 72),
  data_table.column("name", "Call it", has_data: false),
  data_table.column("value", "Try a value", has_data: false),
  data_table.column("setting", "Setting", width: 60, has_data: false),
]

pub view Cells(tree: Tree) {
  live rows = mentions(tree.formula, tree.source)
  live table = data_table.table(@rows, row => row.key, columns, query: data_table.Query {
    page_size: max(@rows.size, 1),
  })

  live answer = state.say(tree, verdict)
  live warnings = state.say(tree, rounding_warnings)

  <section class="stack">
    <header class="row">
      <h2>"Its cells"</h2>
      <small class="muted end">"Type values as $500, 5% or 2025-06-30"</small>
    </header>
    <p class="verdict" role="status">
      <span>"With these values"</span> " "
      <strong>{@answer.result}</strong> " "
      <span>{@answer.remark}</span>
    </p>
    for warning in @warnings {
      <p class="alert warning close-call" role="alert">{warning}</p>
    }
    <data_table.Table
      table={@table}
      label="Cells"
      empty="This formula reads no cells."
      cards={false}
      class="cells"
    >
      view cell(mention, field) {
        match field {
          "written" => <Address mention={mention}/>
          "name" => <NameField mention={mention}/>
          "setting" => <SettingBox mention={mention}/>
          else => if mention.kind.needs_value() {
            <ValueField mention={mention}/>
          } else if mention.kind is :worked_out {
            <small class="muted">"from its table"</small>
          }
        }
      }
    </data_table.Table>
    for mention in @rows {
      if state.glossary.ignored_mark(mention) is some(why) {
        <p class="alert warning ignored-mark">{why}</p>
      }
    }
    if @rows.any(row => row.can_be_setting) {
      <small class="muted">
        "A setting is the same for every row, as a threshold or a rate is."
      </small>
    }
  </section>
}

view Address(mention: Mention) {
  <span
    class="address"
    on.pointerenter={state.point_at(mention.spans)}
    on.pointerleave={state.point_at([])}
  >
    {mention.written}
  </span>
}

view NameField(mention: Mention) {
  <input
    aria-label="Name for {mention.written}"
    placeholder="A friendly name"
    autocomplete="off"
    value={state.glossary.note(mention.key).name}
    on.input={state.set_name(mention.key, value)}
    on.focus={state.point_at(mention.spans)}
    on.blur={state.point_at([])}
  />
}

// A mark can be taken off a name even while that isn't taken for one cell.
view SettingBox(mention: Mention) {
  live is_setting = state.glossary.note(mention.key).is_setting

  if mention.can_be_setting or @is_setting {
    <input
      type="checkbox"
      aria-label="{mention.written} is a setting"
      checked={@is_setting}
      on.change={state.mark_setting(mention.key, checked)}
    />
  }
}

view ValueField(mention: Mention) {
  live typed = state.glossary.note(mention.key).typed

  <input
    aria-label="Value of {mention.written}"
    placeholder={if mention.kind is :lookup { "from your sheet" } else { "empty" }}
    autocomplete="off"
    value={@typed}
    on.input={state.set_value(mention.key, value)}
    on.focus={state.point_at(mention.spans)}
    on.blur={state.point_at([])}
  />
  if text_warning(@typed) is some(warning) { <small class="warning">{warning}</small> }
  if date_remark(@typed) is some(remark) { <small class="muted month-first">{remark}</small> }
}
