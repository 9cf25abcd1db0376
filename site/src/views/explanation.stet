// The tabs that explain a formula.
import widgets/tabs

import ../explain/advice { advise }
import ../explain/constants { constants }
import ../explain/copying
import ../explain/findings { findings }
import ../explain/tree { Tree }
import ../state { Section }
import ./amounts { Amounts }
import ./buried { Buried }
import ./decisions { Decisions }
import ./preview { Preview }
import ./problems { Problems }

pub view Explanation(tree: Tree) {
  live found = findings(tree)
  live advice = state.say(tree, it => @found.map(finding => advise(it, finding)))
  live moves: List<copying.Move> = if preview.distances is :usable(offset) {
    copying.moves(tree.formula, offset, state.own_row, settings: tree.settings())
  } else {
    []
  }

  live buried = state.say(tree, constants)

  <tabs.Tabs
    id="sections"
    aria-label="Explanation"
    items={Section.all}
    selected={state.section}
    on.select={state.show_section(value)}
  >
    view label(section) {
      {section.title}
      match section {
        :decisions | :amounts => {}
        :problems => {
          shut_off = @advice.count(it => it.is_shut_off)
          <Count count={@advice.size - shut_off} tone="danger"/>
          if shut_off > 0 {
            " " <span class="badge not-reached">"{shut_off} not reached"</span>
          }
        }
        :constants => <Count count={@buried.size} tone="muted"/>
        :copying => <Count count={@moves.count(move => move.fate.is_worrying)} tone="warning"/>
      }
    }
  </tabs.Tabs>
  <tabs.Panel id="sections">
    match state.section {
      :decisions => <Decisions tree={tree} advice={@advice}/>
      :amounts => <Amounts tree={tree}/>
      :problems => <Problems source={tree.source} advice={@advice}/>
      :constants => <Buried constants={@buried}/>
      :copying => <Preview tree={tree} moves={@moves}/>
    }
  </tabs.Panel>
}

view Count(count: Int, tone: Literal) {
  if count > 0 { " " <span class="badge {tone}">"{count}"</span> }
}
