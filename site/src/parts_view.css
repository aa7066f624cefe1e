.parts { display: grid; gap: 0.75rem; margin: 0; padding: 0; list-style: none; outline: none }

li { margin: 0 }

.settings {
  display: grid;
  grid-template-columns: auto minmax(0, 5fr) minmax(0, 3.2fr) minmax(0, 5fr) auto;
  align-items: center;
  gap: 0.3rem;
}

select { min-width: 0; padding-inline: 0.4rem 1.5rem }

.trying { grid-column: 2 / -1; display: flex; align-items: center; gap: 0.5rem }

em { color: var(--gold) }

.adding { display: flex; flex-wrap: wrap; align-items: center; gap: 0.5rem }
