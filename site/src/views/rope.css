.rope {
  display: flex;
  flex: 1 1 auto;
  align-items: center;
  justify-content: safe center;
  padding: 0.7rem 0 0.5rem 0.8rem;
  overflow-x: auto;
  border-radius: 10px;
  background: var(--muted);
}

svg { flex: none; max-width: none; overflow: visible }

path {
  fill: none;
  stroke: light-dark(oklch(0.52 0.14 var(--hue)), oklch(0.72 0.14 var(--hue)));
  stroke-width: 3;
  opacity: 0.55;
  transition: d 0.4s, opacity 0.2s;
}

path.followed { stroke-width: 5; opacity: 1 }

text { fill: var(--muted-foreground); font-size: 13px }
text.followed { fill: var(--foreground); font-weight: 700 }

.ends { flex: none; max-width: 16rem; padding-inline: 0.3rem }

.ends button {
  display: flex;
  align-items: center;
  justify-content: start;
  gap: 0.5rem;
  width: 100%;
  padding: 0 0.5rem;
  border-radius: 6px;
}

.ends button:is(:hover, [aria-current=true]) { background: var(--accent) }

@media print {
  .rope { zoom: 0.55 }
}
