import ../formula/coloring
import ../formula/syntax { Span }
import ../state
import ./takeaways { CopyFormula }

// A textarea can't color its text, so it's transparent and lies over a colored copy.
pub view Editor() {
  live mistake: Span? = if state.parsed is :unreadable(problem) { problem.span } else { none }
  live runs = coloring.runs(state.formula, @mistake)

  <section class="stack">
    <header class="row">
      <h2>"The formula"</h2>
      <small class="muted end">
        {state.formula.char_count().with_noun("character", "characters")}
      </small>
      <CopyFormula/>
    </header>
    <div class="editor">
      <div class="layers">
        <div class="colored" aria-hidden="true">
          for i, run in @runs key i {
            <span
              class="ink-{run.ink.name}"
              class.pointed-at={state.pointed_at.any(span => span.contains(run.span))}
            >
              {run.span.of(state.formula)}
            </span>
          }
        </div>
        <textarea
          id="formula"
          aria-label="Formula"
          placeholder="Paste a formula here"
          spellcheck="false"
          autocapitalize="off"
          value={state.formula}
          on.input={state.set_formula(value)}
        ></textarea>
      </div>
    </div>
    if state.parsed is :unreadable(problem) {
      <p class="alert danger" role="alert">{problem.message}</p>
    }
  </section>
}
