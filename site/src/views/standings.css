.standings :global(td) { height: auto; border: 0 }

.standings :global(.figures td) {
  padding-block: 7px 0;
  border-top: 1px solid var(--border);
}

.standings :global(:is(.cutoff + .figures, .figures:first-child) td) { border-top: 0 }
.standings :global(td.rank) { width: 2.2rem; font-size: 1.05rem; font-weight: 700 }
/* The last column is the one that ranks the teams. */
.standings :global(.figures td:last-child) { font-size: 1.05rem; font-weight: 700 }
.standings :global(td.who) { width: 100%; max-width: 0 }

.who-line {
  display: flex;
  flex-wrap: wrap;
  align-items: center;
  gap: 2px 0.6rem;
}

.who-line button { width: auto; height: auto; max-width: 100%; padding: 0; background: none }
.who-line button:hover :global(.team-name) { text-decoration: underline }

@media screen {
  .standings :global(.figures:has([aria-current=true]) td),
  .standings :global(.figures:has([aria-current=true]) + .reason td) { background: var(--secondary) }
}

.standings .reason td { padding-block: 2px 7px }

.reason p {
  margin: 0;
  color: var(--muted-foreground);
  font-size: 0.78rem;
  line-height: 1.35;
  white-space: normal;
}

.standings .cutoff td { padding: 2px 0 }

.cutoff div {
  display: flex;
  align-items: center;
  gap: 0.6rem;
  color: var(--primary-text);
  font-size: 0.68rem;
  font-weight: 700;
  letter-spacing: 0.08em;
  text-transform: uppercase;
}

.cutoff div::before, .cutoff div::after {
  content: "";
  flex: 1;
  border-top: 2px dashed;
}

.outlook {
  padding: 0 0.5rem;
  border: 1px solid transparent;
  border-radius: 1rem;
  font-size: 0.7rem;
  font-weight: 600;
  line-height: 1.6;
  white-space: nowrap;
}

.outlook-clinched { background: var(--primary); color: var(--primary-foreground) }
.outlook-in_for_now { border-color: var(--success-mark); color: var(--success) }
.outlook-tied_for_a_spot { border-color: var(--warning-mark); background: var(--warning-soft); color: var(--warning) }
.outlook-out_for_now { border-color: var(--border); color: var(--muted-foreground) }
.outlook-eliminated { background: var(--secondary); color: var(--muted-foreground) }
.outlook-ineligible { border-color: var(--destructive); color: var(--destructive) }

.movement { font-size: 0.75rem; font-weight: 700 }

.withdrawn { padding: 0.5rem; border-top: 1px solid var(--border) }

/* With the extra column, a phone has no room for a name beside the figures, so they go under it. */
@media screen and (width < 40rem) {
  .with-average :global(tr) { display: grid; grid-template-columns: 2.4rem 1.6rem minmax(0, 7fr) minmax(0, 5fr) minmax(0, 4fr) minmax(0, 7fr) }
  .with-average :global(tr > :first-child) { grid-row: span 2 }
  .with-average :global(tr > :nth-child(2)) { grid-column: 2 / -1; box-shadow: none }
  .with-average :global(.figures td:is(.rank, .who)) { width: auto; min-width: 0; max-width: none }
  .with-average :global(.figures td:nth-child(n + 3)) { padding-block: 0; border-top: 0; align-content: center }
  .with-average :global(th) { height: auto }
  .with-average .cutoff td { grid-column: 1 / -1 }
}
