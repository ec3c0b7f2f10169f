.news {
  margin: 0;
  padding: 0.55rem 0.8rem;
  border-radius: 8px;
  background: var(--warning-soft);
  font-weight: 600;
}

.who { --gap: 0.5rem; row-gap: 0 }
.who :global(.team-name) { overflow-wrap: anywhere }
.preview :global(td) { padding-block: 5px }

/* As in the standings, the extra column puts a phone's figures under the name. */
@media (width < 40rem) {
  .with-average :global(tr) { display: grid; grid-template-columns: minmax(0, 3fr) minmax(0, 3fr) minmax(0, 4fr) }
  .with-average :global(tr > :first-child) { grid-column: 1 / -1; min-width: 0; max-width: none; border-bottom: 0; box-shadow: none }
  .with-average :global(:is(th, td)) { height: auto; white-space: normal }
  .with-average :is(.muted, b) { display: inline-block; white-space: pre }
}
