.rope {
  display: flex;
  flex: 1 1 auto;
  align-items: center;
  justify-content: safe center;
  padding: 0.7rem 0 0.5rem 0.8rem;
  overflow-x: auto;
  border-radius: 10px;
  background: var(--muted);
}

/* The labels can still be read when they're this much narrower. */
svg { flex: 0 1 auto; min-width: calc(0.75 * var(--full-width)); max-width: none; overflow: visible }

path {
  fill: none;
  stroke: light-dark(oklch(0.52 0.14 var(--hue)), oklch(0.72 0.14 var(--hue)));
  stroke-width: 3;
  vector-effect: non-scaling-stroke;
  opacity: 0.55;
  transition: d 0.4s, opacity 0.2s;
}

path.followed { stroke-width: 5; opacity: 1 }

text { fill: var(--muted-foreground); font-size: 13px }
text.followed { fill: var(--foreground); font-weight: 700 }

.ends { flex: none; max-width: 16rem; padding-inline: 0.3rem }

.ends button {
  display: flex;
  align-items: center;
  justify-content: start;
  gap: 0.5rem;
  width: 100%;
  height: var(--row-height);
  padding: 0 0.5rem;
  border-radius: 6px;
}

.ends button:is(:hover, [aria-current=true]) { background: var(--accent) }

.splits { display: none }

/* This takes in a phone that's on its side. The strands stretch to fit beside the names. */
@media screen and (width < 60rem) {
  .rope { display: grid; flex-basis: 100%; grid-template-columns: minmax(0, 1fr) fit-content(65%) }
  svg { align-self: start; width: 100%; min-width: 0; height: 0; min-height: 100% }
  text { display: none }
  .ends { display: grid; grid-auto-rows: 1fr; grid-template-columns: minmax(0, 1fr); min-width: 0 }
  .ends button { height: auto; min-height: var(--row-height); font-size: 0.8rem }

  .splits {
    display: block;
    grid-column: 1 / -1;
    margin: 0.4rem 0.8rem 0 0;
    padding: 0;
    font-size: 0.8rem;
    font-weight: 700;
    list-style: none;
  }

  .splits li { margin: 0.1rem 0 }
  .splits li + li::before { content: "→ " }
}

@media print {
  .rope { zoom: 0.55 }
}
