.pasted { --gap: 0.3rem; }
header, .refusal { overflow-wrap: anywhere; }
strong { min-width: 0; color: var(--name-ink); font: 0.8rem var(--font-formula); }

textarea {
  width: 100%;
  min-height: 2.5rem;
  max-height: 12rem;
  background: var(--card);
  font: 0.8rem / 1.65 var(--font-formula);
  tab-size: 14;
  white-space: pre;
}
textarea::placeholder { font-family: var(--font-sans); font-style: italic; }
