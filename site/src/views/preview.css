.stack { --gap: 0.6rem; }
.stack > .lead { margin: 0; }
.stack > :is(h2, header) { margin-top: 0.7rem; }
.distances input { width: 8.5rem; background: var(--card); }
.distances input:invalid { border-color: var(--destructive); }
.question [aria-pressed="true"] { background: var(--name-ink); color: var(--background); }

.copy, .worries li {
  margin: 0;
  padding: 0.75rem 0.9rem;
  border: 1px solid var(--border);
  border-radius: var(--radius);
  background: var(--card);
}

.copy {
  color: var(--muted-foreground);
  font: 0.8rem / 1.75 var(--font-formula);
  white-space: pre-wrap;
  line-break: anywhere;
}
.reference-muted { color: var(--name-ink); }
.reference-success { background: var(--success-soft); color: var(--success); font-weight: 700; }
.reference-warning { background: var(--highlighter); color: var(--foreground); font-weight: 700; }
.reference-danger { background: var(--destructive-soft); color: var(--destructive); font-weight: 700; }

.worries {
  display: grid;
  grid-template-columns: repeat(auto-fill, minmax(15.5rem, 1fr));
  gap: 0.75rem;
  margin: 0;
  padding: 0;
  outline: 0;
}
.worries li { display: flex; flex-direction: column; gap: 0.55rem; overflow-wrap: anywhere; }
.worries h3 { display: flex; align-items: center; justify-content: space-between; font-size: 1rem; }
.worries code { padding: 0; background: none; }
.worries button { height: auto; margin-top: auto; white-space: normal; }
