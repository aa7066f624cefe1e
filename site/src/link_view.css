.opened {
  display: grid;
  grid-template-columns: minmax(0, 1fr);
  gap: 0.75rem;
  padding: 0.6rem 0.7rem;
  border: 1px solid var(--gold);
  border-radius: 0.7rem;
  background: var(--night);
}

header { display: flex; align-items: center; justify-content: space-between; gap: 0.5rem }

h2 { overflow-wrap: anywhere }

hgroup, .opened p { margin: 0 }

.buttons { display: grid; grid-template: 2.6rem / 1fr 1fr; gap: 0.5rem }
