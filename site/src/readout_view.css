/* The height is fixed, so that the stair doesn't move when the words change. */
.readout {
  display: grid;
  grid-template-columns: minmax(0, 1fr) auto;
  align-content: space-between;
  column-gap: 1rem;
  width: min(100%, 44rem);
  height: 8.25rem;
  margin-inline: auto;
  padding: 0 1.5rem 1.25rem;
}

p { margin: 0.15rem 0 0 }

.pips { display: flex; gap: 0.4em; padding-top: 0.5em }

.pips span {
  width: 0.9em;
  height: 0.9em;
  border: 1px solid #7c73ad;
  border-radius: 50%;
  transition: background 0.2s, box-shadow 0.2s;
}

.pips .lit { border-color: var(--gold); background: var(--gold); box-shadow: 0 0 0.6em var(--gold) }

.jumps {
  grid-column: 1 / -1;
  display: grid;
  grid-template-columns: repeat(40, minmax(0, 1fr));
  align-items: end;
  gap: 0.5%;
  margin: 0;
  padding: 0;
  list-style: none;
}

.jumps li { margin: 0; border-top: solid #9d91dc; font-size: 0.72em; text-align: center }
