.welcome {
  display: grid;
  gap: 2rem 4rem;
  align-content: center;
  align-items: center;
  max-width: 74rem;
  min-height: 100dvh;
  margin-inline: auto;
  padding: 2rem 1rem;
}

@media (width >= 60rem) { .welcome { grid-template-columns: minmax(0, 1fr) 22rem; padding: 2rem } }

h1 { font-size: clamp(2rem, 5vw, 3.2rem); line-height: 1.05 }
.lead { max-width: 36rem; color: var(--muted-foreground); font-size: 1.15rem }

.teaser { display: grid; grid-template-columns: 1fr 0.35fr 1fr; gap: 0.5rem }

.teaser > span {
  display: grid;
  place-items: center;
  border: 2px dashed var(--input);
  border-radius: 3px;
  color: var(--primary-text);
  font: 800 clamp(2rem, 5vw, 4rem) var(--font-heading);
}
