.editor {
  max-height: 40vh;
  overflow: auto;
  border: 1px solid var(--input);
  border-radius: var(--radius);
  background: var(--card);
}
.editor:focus-within { outline: 2px solid var(--ring); outline-offset: -2px; }
.layers { position: relative; }

/* The two layers have to wrap in exactly the same places. */
.colored, textarea {
  min-height: 6rem;
  padding: 0.7rem 0.8rem;
  font: 0.8rem / 1.65 var(--font-formula);
  font-variant-ligatures: none;
  letter-spacing: 0;
  white-space: pre-wrap;
  line-break: anywhere;
}

/* This gives a last, empty line its height. */
.colored::after { content: " "; }

textarea {
  position: absolute;
  inset: 0;
  width: 100%;
  height: 100%;
  max-height: none;
  overflow: hidden;
  resize: none;
  border: 0;
  outline: 0;
  box-shadow: none;
  background: none;
  color: transparent;
  caret-color: var(--foreground);
}

.ink-plain { color: var(--muted-foreground); }
.ink-reference { color: var(--name-ink); }
.ink-number { color: var(--warning); }
.ink-text { color: var(--success); }
.ink-mistake { background: var(--destructive-fill); color: var(--destructive-foreground); }
.pointed-at { padding-block: 0.15em; background: var(--highlighter); color: var(--foreground); }
