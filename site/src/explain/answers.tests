// What the page would say of a formula, for the tests in this folder to share.
import ./advice { advise }
import ./english { Speaker }
import ./findings { findings }
import ./glossary { Glossary }
import ./limits { ways_to }
import ./phrase { joined, text_of }
import ./tree { Tree }
import ./verdict { Verdict, verdict }

pub fn tree_for(formula: Str, glossary: Glossary) -> Tree {
  Tree(formula, answers: glossary.answers(), settings: glossary.settings())
}

pub fn verdict_on(formula: Str, glossary: Glossary) -> Verdict {
  tree = tree_for(formula, glossary)
  verdict(Speaker { tree, glossary })
}

// Each problem's title, with the settings that it depends on.
pub fn problems(formula: Str, glossary: Glossary) -> List<Text> {
  tree = tree_for(formula, glossary)
  findings(tree)
    .map(it => "{advise(Speaker { tree, glossary }, it).title} [{it.settings.join(" ")}]")
}

// What leads to each outcome, with " | " between its different ways. One that isn't open must have
// none, and gives "unreachable" or "shut off".
pub fn limits(formula: Str, glossary: Glossary = Glossary {}) -> List<Text> {
  tree = tree_for(formula, glossary)
  tree.outcomes().map(id => {
    branch = tree.branches[id]
    ways = ways_to(Speaker { tree, glossary }, branch)
    if branch.standing is :open {
      return ways.map(way => text_of(joined(way, "; "))).join(" | ")
    }

    expect ways.is_empty()
    if branch.is_shut_off() { "shut off" } else { "unreachable" }
  })
}
