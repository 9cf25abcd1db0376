// Every small calculation, so that each has many others that are spelled almost as it is.
import ./author { bracketed, calculation, comparison_signs, truth, whole, word }
import ./sheet { Held, Sheet, Term, built }

pub fn all_small_terms() -> List<Term> {
  (b2, c2) = (cell("B2"), cell("C2"))
  fraction = Term { text: "2.5", meaning: :fixed(:number(2.5)) }
  atoms = [b2, c2, cell("Rates!B2"), whole(2), fraction, word("B2"), truth(true), truth(false)]
  grown(grown(atoms, atoms), [c2])
}

// The terms, and all that can be made of each in one step.
fn grown(terms: [Term], partners: [Term]) -> List<Term> {
  var all: List<Term> = terms
  for term in terms {
    all.push(built(:negative, "-", [bracketed(term)], "", ""))
    all.push(built(:percent, "", [bracketed(term)], "", "%"))
    for partner in partners {
      all.append(pairings(term, partner) + pairings(partner, term))
    }
  }

  Map.of(all, term => (term.text, term)).values()
}

fn pairings(left: Term, right: Term) -> List<Term> {
  ["+", "-", "*", "/"].map(sign => calculation(left, sign, right))
    + comparison_signs.map(sign => built(:sign(sign), "(", [left, right], sign, ")"))
    + ["IF", "IFS"].map(name => built(:call(name), "{name}(", [left, right], ",", ")"))
}

fn cell(name: Str) -> Term { Term { text: name, meaning: :cell(name) } }

// Sheets on which different calculations are likely to give different answers.
pub fn telling_sheets() -> List<Sheet> {
  [(7.0, 3.0, 11.0), (2.0, 2.0, 2.5), (-5.0, 0.0, 0.0)].map(
    ((b2, c2, rate)) => Map.of(
      [("B2", b2), ("C2", c2), ("Rates!B2", rate)],
      it => (Text(it.0), Held.number(it.1)),
    )
  )
}
