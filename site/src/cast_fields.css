.cast {
  display: grid;
  grid-template-columns: repeat(auto-fit, minmax(min(100%, 16rem), 1fr));
  gap: 1.5rem;
  align-items: start;
}

.group { display: grid; gap: 0.4rem; outline: none }
.group > h3 { margin: 0; font: 600 0.95rem var(--font-sans) }
.group > button { justify-self: start }
.member { display: flex; flex-wrap: wrap; gap: 0.25rem; align-items: center }
.member > input { flex: 1; width: 0 }
.member > :global(.field-error) { flex-basis: 100% }
.picker { flex: none; width: auto; min-width: 0 }

/* The button shows only the drawing, and its list names each one too. */
.picker > .look { display: none }
