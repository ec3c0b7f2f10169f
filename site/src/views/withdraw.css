.withdraw { width: min(60rem, 100vw - 1rem); max-width: none; margin-top: 3vh }

.sides { display: grid; grid-template-columns: minmax(0, 1fr); gap: 1.2rem }

@media (width >= 48rem) {
  .sides { grid-template-columns: 16rem minmax(0, 1fr) }
}

fieldset { margin: 0; padding: 0; border: 0 }

.choice {
  align-items: start;
  padding: 0.6rem;
  border: 1px solid var(--border);
  border-radius: 8px;
}

.choice:has(:checked) { border-color: var(--primary); background: var(--selected) }

small { display: block; color: var(--muted-foreground); font-size: 0.76rem; line-height: 1.35 }
footer small { flex: 1 1 14rem; align-self: center }

.placeholder {
  display: grid;
  place-items: center;
  margin: 0;
  padding: 2rem;
  border-radius: 10px;
  background: var(--muted);
  color: var(--muted-foreground);
}

.news {
  margin: 0;
  padding: 0.55rem 0.8rem;
  border-radius: 8px;
  background: var(--warning-soft);
  font-weight: 600;
}

.who { --gap: 0.5rem; row-gap: 0 }
.preview :global(td) { padding-block: 5px }
