.sheet {
  display: grid;
  grid-template-columns: auto repeat(var(--columns), minmax(0, 1fr));
  grid-auto-rows: 1rem;
  gap: 1px;
  border: 1px solid var(--border);
  background: var(--border);
}

.heading {
  overflow: hidden;
  padding-inline: 0.3rem;
  background: var(--secondary);
  color: var(--muted-foreground);
  font-size: 0.68rem;
  line-height: 1rem;
  text-align: center;
}

.cell-neither { background: var(--card); }
.cell-kept { background: color-mix(in srgb, var(--name-ink) 22%, var(--card)); }
.cell-gained { background: var(--warning-mark); }
.cell-lost { background: repeating-linear-gradient(-45deg, var(--name-ink) 0 1.5px, var(--card) 1.5px 5px); }

.legend { display: flex; flex-wrap: wrap; gap: 0 1rem; color: var(--muted-foreground); font-size: 0.8rem; }
.legend i { display: inline-block; width: 1.2rem; height: 0.7rem; margin-right: 0.35rem; }
