.pitch { display: grid; grid-template-columns: minmax(0, 1fr); gap: 1.25rem; max-width: none }

.heading-fields, .ends {
  display: grid;
  grid-template-columns: repeat(auto-fit, minmax(min(100%, 24rem), 1fr));
  gap: 1.25rem;
  align-items: start;
}

.pitch section { margin: 0 }
