.editor { display: flex; flex-direction: column; gap: 1rem; align-items: stretch; max-width: none }

/* The lists on either side grow and shrink, so each has a column, and the controls stay put. */
.spread {
  isolation: isolate;
  display: grid;
  grid-template-columns: repeat(auto-fit, minmax(min(100%, 17rem), 1fr));
  gap: 1.5rem;
  align-items: start;
}

.desk { display: grid; grid-column: 1 / -1; grid-template-columns: minmax(0, 1fr); gap: 1rem }

@media (width >= 66rem) {
  .spread { grid-template-columns: minmax(0, 1fr) minmax(0, 1.8fr) minmax(0, 1fr) }
  #before { grid-area: 1 / 1 }
  .desk { grid-area: 1 / 2 }
  #after { grid-area: 1 / 3 }
}

#preview {
  justify-self: center;
  width: min(100%, 28rem);
  border-radius: 3px;
  box-shadow: 5px 5px 0 #ffd23f;
}

.neighbor { display: grid; gap: 0.5rem; outline: none }
.neighbor > :global(.drawing) { margin-bottom: 0.3rem }
.neighbor > p { margin: 0 }
.change { display: flex; gap: 0.5rem; align-items: center; font-size: 0.9rem; line-height: 1.25 }
.change > button { flex: none; margin-inline-start: auto; color: var(--primary-text) }
