.gap-heading {
  display: flex;
  flex-wrap: wrap;
  gap: 0.25rem 0.5rem;
  align-items: center;
  justify-content: space-between;
}

h3 { margin: 0; font: 600 0.95rem var(--font-sans) }
p { margin: 0 }

.changes { display: grid; gap: 0.4rem; margin: 0; padding: 0; list-style: none }
.changes:empty { display: none }
.changes > li { display: flex; gap: 0.5rem; align-items: center; line-height: 1.3 }
