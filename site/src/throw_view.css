section { display: grid; gap: 0.75rem }

header { display: flex; flex-wrap: wrap; align-items: center; justify-content: space-between; gap: 0.5rem }

p { margin: 0; font-size: 0.8rem }

.sliders {
  display: grid;
  grid-template-columns: repeat(2, auto minmax(0, 1fr) 1.6rem);
  align-items: center;
  gap: 0.5rem;
}

.sliders .number { text-align: start }

.buttons { display: flex; gap: 0.5rem }
.buttons button { flex: 1; min-height: 2.6rem }
