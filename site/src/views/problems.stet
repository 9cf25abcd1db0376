// The list of what looks wrong.
import icons { Icon }

import ../explain/advice { Advice }
import ../state
import ./sentence { Sentence }

pub view Problems(source: Str, advice: [Advice]) {
  if advice.is_empty() {
    <div class="empty">
      <Icon name={icons.circle_check}/>
      <h2>"No problems were found in its tests"</h2>
      <p>
        "That isn't a guarantee. The page weighs comparisons of the same thing against each other, and doesn't know what the formula was meant to do."
      </p>
    </div>
    return
  }

  <p class="lead">
    if advice.any(it => it.depends_on_settings) {
      "Those that say “with these settings” may change when the settings do. Any others come from the formula's own comparisons, so they hold whatever is in its cells."
    } else {
      "These come from the formula's own comparisons, so they hold whatever is in its cells."
    }
  </p>
  <ul class="problems">
    for i, item in advice key i { <Problem source={source} advice={item}/> }
  </ul>
}

view Problem(source: Str, advice: Advice) {
  <li
    on.pointerenter={state.point_at(advice.spans)}
    on.focusin={state.point_at(advice.spans)}
    on.pointerleave={state.point_at([])}
    on.focusout={state.point_at([])}
  >
    <h3
      class={
        if advice.is_serious {
          "danger"
        } else if advice.is_shut_off {
          "dormant"
        } else {
          "warning"
        }
      }
    >
      <Icon
        name={
          if advice.is_serious {
            icons.ban
          } else if advice.is_shut_off {
            icons.circle_pause
          } else {
            icons.triangle_alert
          }
        }
      />
      {advice.title}
    </h3>
    <p><Sentence phrase={advice.reason}/></p>
    <div class="row">
      for i, span in advice.spans key i { <code>{span.of(source)}</code> }
      <button
        class="link end"
        aria-label="Show in the tree: {advice.title}"
        on.click={state.show_branch(advice.branch)}
      >
        "Show in the tree"
      </button>
    </div>
  </li>
}
