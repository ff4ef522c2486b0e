/* This is a sheet of paper, so it stays light in dark mode. */
.sheet {
  display: grid;
  gap: 0.75rem;
  margin: 0 auto;
  padding: clamp(1rem, 4vw, 2.5rem);
  border: 1px solid var(--border);
  border-radius: 3px;
  background: #fffdf7;
  color: var(--ink);
  overflow-wrap: anywhere;
}

.sheet h1 { margin: 0; font-size: clamp(1.6rem, 4vw, 2.4rem); text-transform: uppercase }
.sheet > p { margin: 0 }
.sheet:has(.in-pairs) { max-width: 52rem }
.comic { grid-template-columns: repeat(auto-fill, minmax(min(100%, 19rem), 1fr)); gap: 0.75rem }
.comic > li { display: grid; break-inside: avoid }

.missing {
  display: grid;
  place-items: center;
  min-height: 10rem;
  margin: 0;
  border: 2px dashed #8a827b;
  color: #6b625c;
}

#credits { max-width: none; font-style: italic; text-align: end }

.script {
  display: block;
  max-width: 52rem;
  font-size: 0.95rem;
  line-height: 1.6;
  white-space: pre-wrap;
}

.line { display: block; padding-inline-start: 8ch; text-indent: -8ch }
.indent { white-space: pre }

/* A premise or a character's name can be worded like a heading, but can't be bold. */
.heading { font-weight: 700 }

@media print {
  .tools { display: none }
  .sheet { padding: 0; border: 0; background: none }
  .comic { grid-template-columns: repeat(3, 1fr) }
  .comic.in-pairs { grid-template-columns: repeat(2, 1fr) }
}
