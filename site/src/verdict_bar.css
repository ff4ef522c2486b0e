.verdict-bar {
  display: flex;
  flex-wrap: wrap;
  gap: 0.5rem 0.75rem;
  align-items: center;
  justify-content: end;
  padding: 0.6rem 1rem;
  border: 2px solid var(--foreground);
  border-radius: var(--radius);
  background: var(--card);
}

.verdict-bar > p { flex: 1 1 15rem; justify-content: start; margin: 0; white-space: normal }

/* The rest is for the editor, where the bar stays in view. It shares the window with the look's top
   bar, and on a phone with the nav at the foot. --look-bars is the height of those two together. */
:global(#editor) > .verdict-bar {
  --top-bar: 3.25rem;
  --nav: calc(var(--look-bars) - var(--top-bar));

  position: sticky;
  z-index: 1;
  bottom: calc(max(0px, var(--nav), var(--keyboard)) + 0.25rem);
}

/* A field is scrolled to between these two. --clear-above covers the top bar. --clear-below covers
   the nav and the longest verdict, which wraps onto more rows as the window narrows. */
:global(:root:has(#editor)) {
  --clear-above: 4rem;
  --clear-below: 7rem;

  scroll-padding-block: var(--clear-above) var(--clear-below);
}

@media (width < 50rem) { :global(:root:has(#editor)) { --clear-below: 11rem } }
@media (width < 40rem) { :global(:root:has(#editor)) { --clear-below: 16rem } }
@media (width < 20rem) { :global(:root:has(#editor)) { --clear-below: 21rem } }

/* Where those would leave no room for a field, the verdict scrolls with the form. A media query
   can't read a variable, so if you change a size above, redo these sums and the sizes in NOTES.md.

     width          above + below + a field = least height
     40rem or more    4   +  11   +    5    = 20rem
     under 40rem      4   +  16   +    7    = 27rem
     under 20rem      4   +  21   +    8    = 33rem */
@media (height < 20rem), ((width < 40rem) and (height < 27rem)), ((width < 20rem) and (height < 33rem)) {
  :global(#editor) > .verdict-bar { position: static }

  /* That leaves the top bar to clear, and the nav with a field's message above it. */
  :global(:root:has(#editor)) { --clear-above: 3.5rem; --clear-below: 5.5rem }

  /* A taller field would run under the bars, and take its message along. */
  :global(#editor textarea) { max-height: max(2lh, 100dvh - var(--clear-above) - var(--clear-below)) }
}
