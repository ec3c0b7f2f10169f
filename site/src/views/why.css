.why { grid-column: 1 / -1; scroll-margin: 1rem }

.points-sum { margin: 0.15rem 0 0 }

.working, .passes {
  display: flex;
  flex: 1 1 auto;
  flex-wrap: wrap;
  gap: 0.8rem;
  min-width: 0;
}

.pass {
  flex: 1 1 auto;
  min-width: 0;
  padding: 0.8rem;
  border: 1px solid var(--border);
  border-radius: 10px;
  break-inside: avoid;
}

h3 {
  display: flex;
  align-items: center;
  gap: 0.5rem;
  margin: 0 0 0.2rem;
  font-size: 0.95rem;
}

.pass-number {
  display: grid;
  place-items: center;
  width: 1.4rem;
  height: 1.4rem;
  border-radius: 50%;
  background: var(--foreground);
  color: var(--card);
  font-size: 0.75rem;
}

.small-table :global(td) { height: auto; padding-block: 3px; border: 0 }
.small-table :global(td.game) { width: 3rem; padding-inline: 2px }
.small-table :global(td.value) { width: 4rem; font-size: 1rem; font-weight: 700 }
.small-table :global(tr:has(.followed) td) { background: var(--secondary) }
.small-table :global(.team-name) { width: max-content; max-width: 18rem }
.small-table .opponent { padding-inline: 0; text-align: center }

.score {
  display: grid;
  place-items: center;
  min-width: 2.7rem;
  height: 1.9rem;
  padding-inline: 3px;
  border-radius: 5px;
  background-color: var(--fill);
  color: var(--ink);
  font-weight: 600;
  white-space: nowrap;
}

.unplayed { border: 1px solid var(--input) }

.tried {
  margin: 0.6rem 0 0;
  padding-left: 1.5rem;
  color: var(--muted-foreground);
  font-size: 0.82rem;
}

.tried li { margin: 0.1rem 0 }
.decider { color: var(--primary-text); font-weight: 700 }
.stays-tied { margin: 0.5rem 0 0; color: var(--warning); font-weight: 700 }

@media (width < 40rem) {
  .pass { padding: 0.6rem 0.4rem }
  .small-table :global(.team-name) { max-width: 4.2rem; font-size: 0.75rem }
  .small-table :global(th) { white-space: normal }
  .small-table :global(td.value) { padding-inline: 2px; font-size: 0.85rem }
  .score { min-width: 2.3rem; font-size: 0.8rem }
}

/* Paper can't scroll, so a large tie is shrunk to leave room for long scores. */
@media print {
  .small-table:has(:global(tr:nth-child(10))) { zoom: 0.7 }
}
