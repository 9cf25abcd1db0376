.subjects { margin-bottom: 0.75rem; }
.subjects button { height: auto; white-space: normal; }
.subjects [aria-pressed="true"] { background: var(--name-ink); color: var(--background); }

.scroller {
  margin-bottom: 1rem;
  overflow-x: auto;
  border: 1px solid var(--border);
  border-radius: var(--radius);
  background: var(--card);
}

.chart {
  --caption: 19rem;
  --bar: var(--name-ink);
  min-width: calc(var(--caption) + (var(--thresholds) + 1) * 2.2rem);
}

.lane { display: grid; grid-template-columns: var(--caption) 1fr; padding-right: 0.75rem; }
.lane + .lane { border-top: 1px solid var(--border); }
.lane.taken { --bar: var(--success); background: var(--success-soft); }
.lane.taken .outcome-number { background: var(--success); color: var(--background); }
.axis .track { height: 4.8rem; }
h3 { align-self: center; padding: 0.5rem 0.75rem; font-size: 1.1rem; }

.caption { display: flex; gap: 0.6rem; padding: 0.4rem 0.75rem; font-size: 0.87rem; line-height: 1.35; }
.caption > div { align-self: center; min-width: 0; overflow-wrap: anywhere; }
.caption small { display: block; color: var(--muted-foreground); font-size: 0.76rem; }

.track { position: relative; display: grid; place-items: center; min-height: 2.9rem; }
.track .badge { position: relative; height: auto; white-space: normal; }
.tick { position: absolute; top: 0.3rem; translate: -50%; white-space: nowrap; }
.tick:nth-child(odd) { top: 1.5rem; }
.tick, .tick button { font-size: 0.78rem; font-weight: 600; }
.rule, .needle { position: absolute; inset-block: -1px 0; translate: -50%; }
.rule { border-left: 1px solid var(--border); }
.needle { border-left: 2px solid var(--success-mark); }

/* The thumb's center has to run from the first stop to the last, as the needle does. */
input { position: absolute; bottom: 0.3rem; width: calc(100% - 100% / (var(--thresholds) + 1) + 16px); }

.bar {
  position: absolute;
  display: flex;
  align-items: center;
  justify-content: space-between;
  height: 6px;
  background: var(--bar);
}
.bar > * { flex: none; margin-inline: -7px; }

.dot {
  position: relative;
  display: inline-block;
  width: 14px;
  height: 14px;
  border: 2px solid var(--bar, var(--name-ink));
  border-radius: 50%;
  background: var(--card);
  vertical-align: -2px;
}
.dot.included { background: var(--bar, var(--name-ink)); }
.amount {
  position: absolute;
  bottom: 100%;
  left: 50%;
  translate: -50%;
  color: var(--bar);
  font-size: 0.7rem;
  white-space: nowrap;
}

/* The labels of a short bar lean away from each other. */
.dot:first-child:not(:only-child) .amount { translate: -75%; }
.dot:last-child:not(:only-child) .amount { translate: -25%; }

.arrow { width: 11px; height: 14px; background: var(--bar); clip-path: polygon(0 0, 100% 50%, 0 100%); }
.arrow:first-child { scale: -1 1; }

@media (max-width: 75rem) {
  .chart { --caption: 0rem; }
  .lane { grid-template-columns: 1fr; padding-inline: 0.75rem; }
  .caption, h3 { position: sticky; left: 0.75rem; width: fit-content; max-width: 85vw; padding-inline: 0; }
}
