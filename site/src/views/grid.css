.cross-scroll {
  overflow: auto;
  scroll-padding: 4.5rem 0 0 10rem;
}

@media screen {
  .cross-scroll { max-height: 85vh }
}

.cross {
  display: table;
  width: 100%;
  border-collapse: separate;
  border-spacing: 3px;
  font-variant-numeric: tabular-nums;
}

th, td {
  padding: 0;
  border: 0;
  border-radius: 6px;
}

th, .corner {
  position: sticky;
  z-index: 1;
  background: var(--card);
  box-shadow: 0 0 0 3px var(--card);
  color: var(--foreground);
}

thead th {
  top: 0;
  padding: 5px 0 3px;
  font-size: 0.7rem;
  font-weight: 500;
  line-height: 1.15;
  text-align: center;
  vertical-align: top;
  white-space: normal;
}

/* With no width of its own, a long name can't make its column wider than the others. */
thead .team-name {
  display: block;
  width: 0;
  min-width: 100%;
  max-height: 2.3em;
  margin-top: 4px;
  padding-inline: 8%;
  overflow: hidden;
  text-align: center;
  text-overflow: ellipsis;
  overflow-wrap: normal;
}

tbody th {
  left: 0;
  width: 1%;
  padding: 0 10px 0 5px;
  font-size: 0.875rem;
}

tbody th :global(.team) { width: max-content; max-width: 10rem }

th.current { background: var(--secondary) }

.corner {
  top: 0;
  left: 0;
  z-index: 2;
  padding-left: 5px;
  color: var(--muted-foreground);
  font-size: 0.7rem;
  line-height: 1.3;
}

.square, .diagonal {
  min-width: var(--square-size);
  height: var(--square-size);
}

.square {
  position: relative;
  padding-inline: 5px;
  outline-offset: -2px;
  background: var(--fill);
  color: var(--ink);
  font-size: 0.95rem;
  font-weight: 600;
  text-align: center;
  white-space: nowrap;
}

.square input {
  position: absolute;
  inset: 0;
  width: 100%;
  height: 100%;
  min-height: 0;
  padding: 0;
  border: 0;
  border-radius: inherit;
  outline: 0;
  background: none;
  box-shadow: none;
  color: inherit;
  font: inherit;
  /* A phone zooms in on a field with smaller text. */
  font-size: 1rem;
  text-align: center;
  cursor: cell;
}

/* The field lies over the result, where its caret would look like part of the score. */
.shown:not([hidden], :empty) + input { caret-color: transparent }

.source-open {
  --fill: none;
  box-shadow: inset 0 0 0 1px var(--input);
}

.source-awarded { font-style: italic }

.source-voided {
  --fill: var(--muted);
  --ink: var(--muted-foreground);
  font-weight: 400;
  text-decoration: line-through;
}

.on-paper { display: none }

@media screen {
  .square:hover { outline: 2px solid var(--border) }
  .square.current { outline: 2px solid var(--foreground) }
  .square.mirror { outline: 2px dashed var(--foreground) }
  .square:focus-within { outline-width: 3px }
  .square:has([aria-invalid=true]) { outline-color: var(--destructive) }
}

.readout {
  margin: 10px 3px 6px;
  padding: 8px 12px;
  border-radius: 6px;
  background: var(--muted);
  font-size: 0.875rem;
}

.codes {
  display: flex;
  flex-wrap: wrap;
  gap: 2px;
}

/* The key has to be readable before any cell is picked. */
.codes button:disabled {
  color: var(--muted-foreground);
  opacity: 1;
}

@media (width < 40rem) {
  .cross-scroll { scroll-padding-left: 7.5rem }
  tbody th { padding: 0 4px 0 0; font-size: 0.75rem }
  tbody th :global(.team) { max-width: 6.75rem }
}

@media print {
  .readout, .drafted .shown { display: none }
  /* A field that isn't displayed would lose the focus, which enters its score. */
  .square input { width: 0; opacity: 0 }

  .drafted .on-paper {
    display: grid;
    place-items: center;
    height: 100%;
    margin-inline: -5px;
    padding-inline: 5px;
    border-radius: inherit;
  }

  /* Only an official cell takes its color from what's typed in it. */
  .source-official .on-paper { background: var(--fill); color: var(--ink) }

  .cross-scroll { overflow: visible }
  .square, .diagonal { min-width: 0; height: 1.9rem; font-size: 0.8rem }
  /* Paper can't scroll, so a large league is shrunk to fit. */
  .cross:has(tr:nth-child(11)) { zoom: 0.65 }
  .cross:has(tr:nth-child(17)) { zoom: 0.48 }
}
