.problems { display: grid; gap: 0.75rem; margin: 0; padding: 0; list-style: none; }

li {
  display: grid;
  gap: 0.5rem;
  margin: 0;
  padding: 0.9rem 1.1rem;
  border: 1px solid var(--border);
  border-radius: var(--radius);
  background: var(--card);
  overflow-wrap: anywhere;
}

h3 { display: flex; align-items: center; gap: 0.5rem; font-size: 1.05rem; }
.dormant { color: var(--dormant); }
