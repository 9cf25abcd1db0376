.said-name { color: var(--name-ink); font-weight: 600; }
.said-figure { font-weight: 600; font-variant-numeric: tabular-nums; }
.said-part { font-weight: 600; font-style: italic; white-space: nowrap; }
