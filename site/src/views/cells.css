.cells { border: 0; background: none; }
.cells :global(table) { width: 100%; min-width: 0; table-layout: fixed; }
.cells :global(:is(tr, th, td)) { height: auto; border: 0; background: none; box-shadow: none; }
.cells :global(:is(th, td)) { padding: 0.14rem 0.2rem; white-space: normal; }

.address {
  display: block;
  color: var(--name-ink);
  font: 0.8rem / 1.25 var(--font-formula);
  overflow-wrap: anywhere;
}

input[type="checkbox"] { margin-inline-start: 1rem; }
input:not([type="checkbox"]) { width: 100%; min-width: 0; min-height: 2rem; height: 2rem; padding-inline: 0.4rem; background: var(--card); }
input::placeholder { font-size: 0.75rem; font-style: italic; }
small { display: block; line-height: 1.25; }

.verdict {
  display: flex;
  flex-wrap: wrap;
  align-items: baseline;
  gap: 0 0.6rem;
  padding: 0.35rem 0.8rem;
  border-radius: var(--radius);
  background: var(--success-soft);
  color: var(--success);
  overflow-wrap: anywhere;
}
.verdict strong { font-size: 1.5rem; }
.close-call, .ignored-mark { overflow-wrap: anywhere; }
