// A chart for each amount that the formula tests, with a bar for each outcome.
import ../explain/limits { requirement, subject_name }
import ../explain/number_line { Lane, NumberLine, number_lines }
import ../explain/phrase { text_of }
import ../explain/tree { Tree }
import ../logic/interval { Bound }
import ../state
import ./caveat { badge_tone }
import ./sentence { Sentence }

pub view Amounts(tree: Tree) {
  var chosen = 0
  live lines = number_lines(tree)
  live trail = tree.trail(state.trial)

  if @lines.is_empty() {
    <div class="empty">
      <p>"This formula doesn't compare any amounts, so there's nothing to chart."</p>
    </div>
    return
  }

  line = @lines[if @chosen < @lines.size { @chosen } else { 0 }]

  <p class="lead">
    "Each bar covers the amounts that pass an outcome's comparisons. An end marked "
    <span class="dot included" role="img" aria-label="with a filled dot"></span>
    " includes its threshold, and one marked "
    <span class="dot" role="img" aria-label="with a hollow dot"></span>
    " stops just short. The line isn't to scale."
  </p>
  if @lines.size > 1 {
    <div class="row subjects" role="group" aria-label="Amount to chart">
      for i, option in @lines {
        <button aria-pressed={option.subject == line.subject} on.click={@chosen = i}>
          {state.say(tree, it => option.title(it))}
        </button>
      }
    </div>
  }
  <Chart key={line.subject} tree={tree} line={line} trail={@trail}/>
}

view Chart(tree: Tree, line: NumberLine, trail: [Int]) {
  live name = state.say(tree, it => subject_name(it, line.subject))
  live stop = line.stop_of_value(tree.catalog.subjects[line.subject].tried(state.trial)) catch _ {
    none
  }

  <div class="scroller">
    <section class="chart" style.--thresholds="{line.thresholds.size}">
      <div class="lane axis">
        <h3><Sentence phrase={@name}/></h3>
        <Axis tree={tree} line={line} name={text_of(@name)} stop={@stop}/>
      </div>
      for lane in line.lanes {
        <div class="lane" class.taken={trail.has(lane.branch)}>
          <Caption tree={tree} line={line} lane={lane}/>
          <div class="track">
            for i in 0..line.thresholds.size {
              <span class="rule" style.left="{line.percent(2 * i + 1)}%"></span>
            }
            if @stop is some(stop) {
              <span class="needle" style.left="{line.percent(stop)}%"></span>
            }
            <Bars tree={tree} line={line} lane={lane}/>
          </div>
        </div>
      }
    </section>
  </div>
}

view Axis(tree: Tree, line: NumberLine, name: Str, stop: Int?) {
  live typed_in = tree.catalog.subjects[line.subject].input()
  live input: Text? = if @typed_in is some(key) and not state.glossary.note(key).is_setting {
    key
  } else {
    none
  }

  fn try_stop(chosen: Int) {
    (some(key), some(amount)) = (@input, line.amount_at(chosen)) else return
    state.try_value(key, state.say(tree, it => line.typed_for(it, amount)))
  }

  <div class="track">
    for i, threshold in line.thresholds key i {
      label = state.say(tree, it => line.label(it, threshold))
      <span class="tick" style.left="{line.percent(2 * i + 1)}%">
        if @input is none {
          {label}
        } else {
          <button
            class="link"
            aria-label="Try {name} at exactly {label}"
            on.click={try_stop(2 * i + 1)}
          >
            {label}
          </button>
        }
      </span>
    }
    if @input is some(key) {
      <input
        type="range"
        aria-label="Slide {name}"
        aria-valuetext={state.glossary.note(key).typed}
        min="0"
        max="{line.last_stop()}"
        value={stop else 0}
        on.input={try_stop(value)}
      />
    }
  </div>
}

view Caption(tree: Tree, line: NumberLine, lane: Lane) {
  branch = tree.branches[lane.branch]

  <div class="caption">
    if branch.outcome is some(number) {
      <button
        class="plain outcome-number"
        aria-label="Show outcome {number} in the tree"
        on.click={state.show_branch(lane.branch)}
      >
        "{number}"
      </button>
    }
    <div>
      <Sentence phrase={state.say(tree, it => it.outcome(branch))}/>
      <small>{text_of(state.say(tree, it => line.proviso(it, lane)))}</small>
    </div>
  </div>
}

view Bars(tree: Tree, line: NumberLine, lane: Lane) {
  live said = state.say(tree, it => requirement(it, line.subject, lane.values))

  branch = tree.branches[lane.branch]

  if state.say(tree, it => it.caveat(branch)) is some(caveat) {
    <span class="badge {badge_tone(caveat.kind)}">{caveat.words}</span>
  } else if not branch.taken.reach.is_exact {
    <span class="badge">"Too many combinations to chart"</span>
  } else {
    <span class.sr-only={not lane.values.intervals().is_empty()}>
      {@said.map(phrase => text_of(phrase)) else "Any amount"}
    </span>
    for i, interval in lane.values.intervals() key i {
      (from, to) = line.extent(interval)
      <span
        class="bar"
        aria-hidden="true"
        style.left="{from}%"
        style.right="{(100.0 - to).round_to(2)}%"
      >
        <End tree={tree} line={line} bound={interval.low}/>
        if interval.point() is none { <End tree={tree} line={line} bound={interval.high}/> }
      </span>
    }
  }
}

view End(tree: Tree, line: NumberLine, bound: Bound?) {
  if bound is some(end) {
    <span class="dot" class.included={end.is_included}>
      <span class="amount">{state.say(tree, it => line.label(it, end.amount))}</span>
    </span>
  } else {
    <span class="arrow"></span>
  }
}
