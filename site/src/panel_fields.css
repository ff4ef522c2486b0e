.scene-fields {
  display: grid;
  grid-template-columns: fit-content(40%) minmax(0, 1fr);
  gap: 0.5rem 0.75rem;
  align-items: center;
}

.subject { display: flex; gap: 0.5rem; align-items: center; line-height: 1.2 }
.choices { display: flex; flex-wrap: wrap; gap: 0.25rem }
.choices > button { border-radius: 1rem }

.choices > [aria-pressed=true] {
  border-color: var(--foreground);
  background: var(--foreground);
  color: var(--background);
}

.words-fields { display: grid; gap: 0.5rem; outline: none }
.words-fields textarea { min-height: 0; max-height: none; overflow-wrap: anywhere; resize: none }
.words-fields > textarea { width: 100% }
.line { display: flex; flex-wrap: wrap; gap: 0.25rem; align-items: start }
.line > select { flex: 0 1 auto; width: auto; max-width: 8.5rem }
.line > textarea { flex: 1 1 11rem; width: 0 }
.line > :global(.field-error) { flex-basis: 100%; order: 2 }
.add { justify-self: start }

@media (width < 36rem) {
  .scene-fields { grid-template-columns: minmax(0, 1fr); gap: 0.3rem }
  .choices { margin-bottom: 0.5rem }
  .line > button { margin-inline-start: auto }
  .line > textarea { flex-basis: 100%; order: 1 }
}

/* An older browser can't grow a field, so there it has room for a full line from the start. */
@supports not (field-sizing: content) { .words-fields textarea { min-height: 7lh } }
