.news {
  margin: 0;
  padding: 0.55rem 0.8rem;
  border-radius: 8px;
  background: var(--warning-soft);
  font-weight: 600;
}

.who { --gap: 0.5rem; row-gap: 0 }
.preview :global(td) { padding-block: 5px }
