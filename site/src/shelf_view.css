section, .pieces, li { display: grid; grid-template-columns: minmax(0, 1fr); gap: 0.75rem }

header { display: flex; align-items: center; justify-content: space-between; gap: 0.5rem }

p { margin: 0 }

.pieces { gap: 0.5rem; margin: 0; padding: 0; list-style: none }

li {
  margin: 0;
  padding: 0.6rem 0.7rem;
  border: 1px solid var(--line);
  border-radius: 0.7rem;
  background: var(--night);
}

.heading { display: flex; align-items: center; gap: 0.6rem }

.title { flex: 1; display: grid; grid-template-columns: minmax(0, 1fr) auto; gap: 0 0.5rem; text-align: start }
.title :global(svg) { grid-area: 1 / 2 / 3; align-self: center }

.name { font: 1.2rem var(--font-heading); overflow-wrap: anywhere }
