// Makes up formulas that pass on one figure, through choices whose other rows and branches are in
// other units. It uses none of the page's code.
import random { Rng }

import ./figures { one_of }

// Each is written as the page shows it.
const typings: List<Text> = ["$5,000", "£80.50", "€7", "28.5%", "0.625", "40", "2025-06-30"]

// `cells` has what's typed in each, and `tables` what's pasted for each range.
pub data Mixer { rng: Rng, cells: Map<Text, Text> = Map(), tables: Map<Text, Text> = Map() }

pub fn Mixer.any_figure(edit self) -> Text { one_of(edit @rng, typings) }

pub fn Mixer.cell_with(edit self, typed: Str) -> Text {
  name = "A{@cells.size + 1}"
  @cells[name] = typed
  name
}

pub fn Mixer.giving(edit self, figure: Str, depth: Int) -> Text {
  if depth == 0 {
    return if @rng.chance(0.6) { @cell_with(figure) } else { @row_with(figure) }
  }

  (unused, taken) = (@any_figure(), @giving(figure, depth - 1))
  (other, key) = (@giving(unused, @rng.below(depth)), @cell_with("UK"))
  one_of(edit @rng, [
    "IF({key}=\"UK\",{taken},{other})",
    "IF({key}=\"US\",{other},{taken})",
    "IFS({key}=\"US\",{other},{key}=\"UK\",{taken},TRUE,500)",
    "SWITCH({key},\"US\",{other},\"UK\",{taken})",
    "SWITCH({key},\"US\",{other},{taken})",
    "IFERROR({taken},{other})",
    "IFERROR({other}/0,{taken})",
    "IFNA(IFS({key}=\"US\",{other}),{taken})",
    "(IF({key}=\"US\",{other},0)+IF({key}=\"UK\",{taken},0))",
    "SUM(IF({key}=\"US\",{other}),{taken})",
    "({taken}-IF({key}=\"US\",{other},0))",
    "ROUND({taken},3)",
  ])
}

// Multiplies by the cells that are marked true and divides by the rest, in any order and grouping.
pub fn Mixer.product(edit self, factors: [(Text, Bool)]) -> Text {
  if factors is [(cell, multiplies)] {
    return "{one_of(edit @rng, ["", "", "-"])}{if multiplies { cell } else { "(1/{cell})" }}"
  }

  var shuffled: List<(Text, Bool)> = copy factors
  @rng.shuffle(edit shuffled)
  (cut, divides) = (1 + @rng.below(factors.size - 1), @rng.chance(0.5))
  left = @product(shuffled[..cut])
  right = @product(shuffled[cut..].map(((name, multiplies)) => (name, multiplies != divides)))
  "{one_of(edit @rng, ["", "", "-"])}({left}{if divides { "/" } else { "*" }}{right})"
}

fn Mixer.row_with(edit self, figure: Str) -> Text {
  found = @rng.below(3)
  var rows = List<Text>()
  for row in 0..3 {
    rows.push("{row}\t{if row == found { Text(figure) } else { @any_figure() }}")
  }

  range = "RATES_{@tables.size}"
  @tables[range] = rows.join("\n")
  "VLOOKUP({@cell_with("{found}")},{range},2,{@rng.below(2)})"
}
