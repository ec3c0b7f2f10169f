.basis {
  gap: 2px;
  margin: 0;
  padding: 3px;
  border: 0;
  border-radius: 9px;
  background: var(--secondary);
  box-shadow: none;
}

.basis :global([role=tab]) {
  height: 1.9rem;
  /* The count of pencil marks can change during a click, which mustn't move the tabs. */
  min-width: 7.2rem;
  min-height: 0;
  justify-content: center;
  margin: 0;
  padding: 0 0.8rem;
  border: 0;
  border-radius: 7px;
  box-shadow: none;
}

.basis :global([role=tab][aria-selected=true]) { background: var(--primary); color: var(--primary-foreground) }

.panel :global([role=tabpanel]) { margin: 0; padding: 0 }

@media print {
  .basis :global([aria-selected=false]) { display: none }
}
