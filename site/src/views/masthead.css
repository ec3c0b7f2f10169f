.masthead {
  --gold: #f0c75e;
  display: flex;
  flex-wrap: wrap;
  align-items: center;
  gap: 0.5rem 0.4rem;
  padding: 0.6rem var(--gutter);
  border-bottom: 3px solid var(--gold);
  background: light-dark(#12382b, #10281f);
  color: white;
}

.titles { flex: 1 1 12rem; min-width: 0 }

.titles p {
  margin: 0 0.4rem;
  color: var(--gold);
  font-size: 0.68rem;
  font-weight: 700;
  letter-spacing: 0.12em;
  text-transform: uppercase;
}

.tools { display: flex; flex-wrap: wrap; gap: 0.3rem }

.tool {
  border: 0;
  background: #ffffff1a;
  box-shadow: none;
  color: inherit;
  outline-color: var(--gold);
}

.tool:enabled:hover { background: #ffffff33 }
.tool :global(svg) { color: inherit }

.league {
  max-width: 100%;
  min-height: 0;
  padding: 0 0.4rem;
  background: none;
  font-size: 1.4rem;
  font-weight: 700;
  letter-spacing: -0.02em;
}

.league span { overflow: hidden; text-overflow: ellipsis; white-space: nowrap; line-height: 1.35 }

.gold { background: var(--gold); color: #12382b; font-weight: 600 }
.gold:enabled:hover { background: #f7da8c }

@media (width < 40rem) {
  .titles { flex-basis: 8rem }
  .league { font-size: 1.05rem }
  .labeled { flex: 1 1 100% }
  .labeled .tool:not(.icon) { flex: 1 1 auto; padding-inline: 0.5rem }
  .labeled .tool:not(.icon) :global(svg) { display: none }
}

@media print {
  .masthead { background: none; color: black }
  .titles p { color: inherit }
  .tools, .league :global(svg) { display: none }
}
