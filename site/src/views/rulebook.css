.numbers { display: grid; grid-auto-columns: minmax(0, 1fr); grid-auto-flow: column; align-items: end; gap: 0.5rem }
.numbers input { width: 100%; min-width: 0 }

.tiebreaker { flex: 1 }
.unused { --gap: 0.3rem }
.alert { align-self: start }

/* The form is taller than a laptop's screen. On a phone, Save stays after the preview or advice. */
@media (width >= 52rem) {
  footer { position: sticky; bottom: -1.5rem; z-index: 3; margin-bottom: -1.5rem; padding-block: 0.75rem; background: var(--popover) }
  .sides :global(:is(input, select, button)) { scroll-margin-bottom: 5rem }
}
