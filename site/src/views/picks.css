.picks {
  margin-top: 0.5rem;
  padding-top: 0.5rem;
  border-top: 1px solid var(--border);
}

p { margin: 0; color: var(--muted-foreground) }

ul {
  display: grid;
  grid-template-columns: repeat(auto-fill, minmax(min(100%, 19rem), 1fr));
  gap: 0.4rem 0.8rem;
  max-height: 11.5rem;
  margin: 0.3rem 0 0;
  padding: 3px;
  overflow-y: auto;
}

li {
  display: grid;
  grid-template-columns: minmax(0, 1fr) auto minmax(0, 1fr);
  gap: 2px;
  margin: 0;
}

li button {
  display: flex;
  align-items: center;
  height: auto;
  min-height: 2.3rem;
  padding: 0.15rem 0.45rem;
  border-radius: 0;
  background: var(--secondary);
  font-size: 0.8rem;
}

li button:first-child { border-radius: 7px 0 0 7px }
li button:last-child { border-radius: 0 7px 7px 0 }
li button:hover { background: var(--accent) }
li button[aria-pressed=true] { background: var(--primary); color: var(--primary-foreground) }

@media print {
  .picks { display: none }
}
