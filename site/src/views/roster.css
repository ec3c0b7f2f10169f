.roster { width: min(32rem, 100vw - 1rem) }
.roster :global(li) { padding-block: 3px }
.roster :global(li) input { border-color: transparent; box-shadow: none; font-weight: 600 }
.roster :global(li) input:hover { border-color: var(--input) }

form { display: flex; flex-direction: row; gap: 0.5rem; margin-top: 0.8rem }
input { flex: 1; min-width: 0 }
