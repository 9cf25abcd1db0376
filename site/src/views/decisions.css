.overall { font-size: 1.1rem; }
.part { margin: 0.9rem 0 0 0.2rem; font-size: 0.95rem; font-style: italic; }

.choice {
  --elbow: 1.4rem;
  --drop: 1.75rem;
  margin: 0 0 0 var(--indent);
  padding: 0;
  list-style: none;
}
.choice > li { position: relative; margin: 0; padding: 0.45rem 0 0 var(--elbow); }

/* Each branch draws its own elbow, and the trunk that runs past it to the next one. */
.choice > li::before, .choice > li:not(:last-child)::after {
  content: "";
  position: absolute;
  inset: 0 auto auto 0;
  border: 0 solid var(--twig);
  border-left-width: 2px;
}
.choice > li::before {
  width: var(--elbow);
  height: var(--drop);
  border-bottom-width: 2px;
  border-bottom-left-radius: 0.7rem;
}
.choice > li::after { height: 100%; }
.choice > li.taken::before, .choice > li.passed:not(:last-child)::after {
  z-index: 1;
  border-color: var(--success-mark);
}
.choice > li.unreachable::before { border-bottom: 2px dashed var(--destructive); }
.choice > li.shut-off::before { border-bottom: 2px dotted var(--dormant); }

.arm {
  display: flex;
  align-items: start;
  gap: 0.3rem 0.65rem;
  padding: 0.5rem 0.65rem 0.15rem;
  border: 1px solid transparent;
  border-radius: var(--radius);
  scroll-margin: 4rem;
}
.outcome { padding-bottom: 0.55rem; border-color: var(--border); background: var(--card); }
.arm:focus { outline: 2px solid var(--name-ink); outline-offset: 1px; }
.outcome:hover { border-color: var(--input); }
.taken > .outcome { border-color: var(--success-mark); box-shadow: 0 0 0 1px var(--success-mark); }
.taken > .arm > .outcome-number { background: var(--success); color: var(--background); }
.unreachable > .outcome { border: 1px dashed var(--destructive); background: var(--hatching); }
.unreachable > .arm > .outcome-number { background: var(--destructive); color: var(--background); }
.shut-off > .outcome { border: 1px dotted var(--dormant); background: none; }
.shut-off > .arm > .outcome-number { background: var(--dormant); color: var(--background); }

.arm > button { min-height: 1.5rem; height: 1.5rem; color: var(--primary-text); }
.words { flex: 1; min-width: 0; overflow-wrap: anywhere; }
.sentence { margin: 0; line-height: 1.5rem; }
.way, details { margin: 0.3rem 0 0; color: var(--muted-foreground); font-size: 0.8rem; }
.way { --name-ink: currentColor; display: flex; flex-wrap: wrap; align-items: baseline; gap: 0.25rem; }
.requirement { padding: 0.05rem 0.45rem; border-radius: 0.3rem; background: var(--secondary); }
.remark { --name-ink: currentColor; margin: 0.35rem 0 0; color: var(--warning); font-size: 0.87rem; }
.remark.doubt { font-weight: 600; }
.remark.dormant { color: var(--dormant); }
.remark.serious { color: var(--destructive); }

@media (max-width: 40rem) {
  .choice { --elbow: 0.7rem; }
  .arm { flex-wrap: wrap; justify-content: end; }
  .words { flex-basis: 75%; }
}
