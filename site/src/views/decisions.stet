// The decision tree.
import ../explain/advice { Advice, tally }
import ../explain/english { part_name }
import ../explain/limits { ways_to }
import ../explain/phrase { Phrase }
import ../explain/tree { Branch, Tree }
import ../state
import ./caveat { badge_tone }
import ./sentence { Sentence }

const ways_shown = 3

pub view Decisions(tree: Tree, advice: [Advice]) {
  live trail = tree.trail(state.trial)
  live overall = state.say(tree, it => it.overall())

  if not tree.choices.is_empty() {
    <p class="lead">"{tally(tree)} Read from the top: the first test that passes wins."</p>
  }
  if @overall is some(phrase) { <p class="overall"><Sentence phrase={phrase}/></p> }
  if tree.choices.is_empty() {
    <p class="muted">
      "There are no branches to lay out. The page looks for IF, IFS, SWITCH and a VLOOKUP that has its table, anywhere but inside LET and LAMBDA."
    </p>
  }
  for choice in tree.roots {
    <Choice tree={tree} id={choice} trail={@trail} advice={advice}/>
  }
}

view Choice(tree: Tree, id: Int, trail: [Int], advice: [Advice]) {
  choice = tree.choices[id]

  if choice.part is some(part) {
    <h3 class="part">"{part_name(part)} is decided like this"</h3>
  }
  <ol class="choice">
    for position, branch_id in choice.branches key position {
      branch = tree.branches[branch_id]
      <li
        class.taken={trail.has(branch_id)}
        class.passed={choice.branches[position + 1..].any(later => trail.has(later))}
        class.unreachable={branch.is_unreachable()}
        class.shut-off={branch.is_shut_off()}
      >
        <Arm
          tree={tree}
          branch={branch}
          is_first={position == 0}
          is_taken={trail.has(branch_id)}
          advice={advice}
        />
        for inner in branch.choices() {
          <Choice tree={tree} id={inner} trail={trail} advice={advice}/>
        }
      </li>
    }
  </ol>
}

view Arm(tree: Tree, branch: Branch, is_first: Bool, is_taken: Bool, advice: [Advice]) {
  live caveat = state.say(tree, it => it.caveat(branch))

  <div
    id="branch-{branch.id}"
    class="arm"
    class.outcome={branch.outcome is not none}
    tabindex="0"
    on.pointerenter={state.point_at(branch.spans())}
    on.focusin={state.point_at(branch.spans())}
    on.pointerleave={state.point_at([])}
    on.focusout={state.point_at([])}
  >
    if branch.outcome is some(number) { <span class="outcome-number">"{number}"</span> }
    <div class="words">
      <p class="sentence">
        <Sentence phrase={state.say(tree, it => it.branch(branch, is_first))}/>
      </p>
      // A doubt is too long for a badge.
      if @caveat is some(doubt) and doubt.kind is :in_doubt {
        <p class="remark doubt">"{doubt.words}."</p>
      } else if branch.outcome is not none and @caveat is none {
        <Ways tree={tree} branch={branch}/>
      }
      for i, item in advice key i {
        if item.branch != branch.id { continue }
        <p class="remark" class.serious={item.is_serious} class.dormant={item.is_shut_off}>
          <Sentence phrase={item.reason}/>
        </p>
      }
    </div>
    if @caveat is some(certain) and certain.kind is not :in_doubt {
      <span class="badge {badge_tone(certain.kind)}">{certain.words}</span>
    } else if is_taken and branch.outcome is not none {
      <span class="badge success">"Your values"</span>
    } else if branch.outcome is some(number) and @caveat is none {
      <button
        class="ghost small"
        aria-label="Try outcome {number}"
        on.click={state.try_branch(tree, branch)}
      >
        "Try it"
      </button>
    }
  </div>
}

view Ways(tree: Tree, branch: Branch) {
  live ways = state.say(tree, it => ways_to(it, branch))

  if not branch.taken.reach.is_exact {
    <p class="way">"Too many combinations lead here to list them."</p>
    return
  }

  if @ways is [[]] and not tree.settings().is_empty() {
    <p class="way">"Always, with these settings"</p>
    return
  }

  for i, way in @ways[..min(@ways.size, ways_shown)] key i { <Way way={way} is_first={i == 0}/> }
  if @ways.size > ways_shown {
    <details>
      <summary>{(@ways.size - ways_shown).with_noun("more way", "more ways")}</summary>
      for i, way in @ways[ways_shown..] key i { <Way way={way} is_first={false}/> }
    </details>
  }
}

view Way(way: [Phrase], is_first: Bool) {
  <p class="way">
    <span>
      if way.is_empty() { "Always" } else if is_first { "When" } else { "Or when" }
    </span>
    for i, requirement in way key i {
      " " <span class="requirement"><Sentence phrase={requirement}/></span>
    }
  </p>
}
