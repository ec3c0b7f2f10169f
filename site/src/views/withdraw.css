.choice {
  align-items: start;
  padding: 0.6rem;
  border: 1px solid var(--border);
  border-radius: 8px;
}

.choice:has(:checked) { border-color: var(--primary); background: var(--selected) }

.placeholder {
  display: grid;
  place-items: center;
  margin: 0;
  padding: 2rem;
  border-radius: 10px;
  background: var(--muted);
  color: var(--muted-foreground);
}
