.first-round { margin-top: 0.5rem; padding: 0.7rem 0.5rem 0; border-top: 1px solid var(--border); break-inside: avoid }

h3 { margin: 0; font-size: 1rem }
ul { margin: 0; padding: 0; list-style: none }
li, p { margin: 0.35rem 0 0; color: var(--muted-foreground) }
bdi { color: var(--foreground); font-weight: 600 }
.tie { font-size: 0.78rem; line-height: 1.35 }

/* A game that needs two lines breaks between its teams. */
.opponent { display: inline-block }

/* A name can start or end with a number, so a seed has to look different. */
.seed {
  display: inline-block;
  min-width: 1.5rem;
  border-radius: 5px;
  background: var(--selected);
  color: var(--primary-text);
  font-size: 0.78rem;
  font-weight: 700;
  text-align: center;
}
