@import "stet/look";

@palette { color: #1d6b4f; gray: warm }

:root {
  --font-size: 15px;
  --font-heading: "Iowan Old Style", "Palatino Linotype", Charter, Georgia, serif;
  --font-formula: ui-monospace, "SF Mono", Menlo, Consolas, "DejaVu Sans Mono", monospace;
  --background: light-dark(#faf8f2, #141311);
  --name-ink: light-dark(#1f54a8, #93b8f7);
  --highlighter: light-dark(#ffe98a, #5f4f0c);
  --twig: light-dark(#d3cdbf, #4b4740);
  --dormant: light-dark(#6b46a8, #c3a9f2);
  --hatching: repeating-linear-gradient(-45deg, var(--destructive-soft) 0 2px, var(--card) 2px 8px);
  --indent: 0.9rem;
  --gutter: clamp(0.75rem, 2.5vw, 2rem);
}

.masthead, .desk { max-width: 92rem; margin-inline: auto; padding-inline: var(--gutter); }

.masthead {
  display: flex;
  flex-wrap: wrap;
  align-items: center;
  justify-content: space-between;
  gap: 0.75rem 2rem;
  padding-block: 1.4rem 0.6rem;
}
.masthead h1 { font-size: clamp(1.4rem, 4vw, 1.9rem); }

.desk { display: grid; grid-template-columns: minmax(0, 1fr); align-items: start; gap: 0 var(--gutter); }
.desk h2 { font-size: 1.15rem; }
.workings { --gap: 0.5rem; display: grid; grid-template-columns: minmax(0, 1fr); gap: 1.1rem; padding-block: 1rem; }
.explanation { padding-block: 0.6rem 4rem; }
.explanation [role="tablist"] { flex-wrap: wrap; row-gap: 0; }
.explanation [role="tab"] { font-size: 1rem; }
.explanation [role="tabpanel"] { padding-top: 0.9rem; }
.lead { margin: 0 0 0.8rem; color: var(--muted-foreground); }

/* The formula stays in sight, so that pointing at a branch can show where it was written. */
@media screen and (min-width: 62rem) {
  .desk { grid-template-columns: clamp(24rem, 33vw, 29rem) minmax(0, 1fr); }
  .workings { position: sticky; top: 0; max-height: 100dvh; overflow-y: auto; scrollbar-width: thin; }
}

.outcome-number {
  display: inline-grid;
  flex: none;
  place-items: center;
  min-width: 1.5rem;
  height: 1.5rem;
  border-radius: 1rem;
  background: var(--accent);
  font-size: 0.78rem;
  font-weight: 700;
}

.badge.not-reached { border: 1px dotted var(--dormant); background: var(--card); color: var(--dormant); }

.question { padding: 0.4rem 0.8rem; border: 1px solid var(--border); border-radius: var(--radius); }
.question.unanswered { border-color: var(--warning-mark); background: var(--warning-soft); }
.question p { min-width: 0; margin: 0; overflow-wrap: anywhere; }

.listing { max-height: 80vh; }
