@import "stet/look";

/* The build works out the page's colors from this one, which is a printer's red on newsprint. */
@palette { color: #d9381e; gray: warm }

:root {
  --radius: 6px;
  --ink: #221d1a;
  --font-lettering: "Comic Neue", "Chalkboard SE", "Comic Sans MS", "Liberation Sans", sans-serif;
  --font-heading: "Avenir Next", "Trebuchet MS", "Segoe UI", "DejaVu Sans", sans-serif;
}

h1 { font-weight: 800; letter-spacing: -0.02em }

/* Titles and names are whatever people type, which may be one long word. */
hgroup, .subject, .change, .changes { overflow-wrap: anywhere }

.brand { font-family: var(--font-heading); font-weight: 800; letter-spacing: -0.02em }
svg.logo { width: 2.75rem; height: 1.25rem; stroke: var(--foreground); stroke-width: 1.6 }
.account { display: flex; gap: 0.5rem; align-items: center; color: inherit; text-decoration: none }
.slim { max-width: 28rem }

.dead-end {
  display: grid;
  gap: 1.5rem;
  justify-items: center;
  padding: 5rem 1rem;
  text-align: center;
}

.with-sidebar {
  display: grid;
  gap: 1.5rem;
  align-items: start;
  grid-template-columns: minmax(0, 1fr);
}

@media (width >= 60rem) { .with-sidebar { grid-template-columns: minmax(0, 1fr) 19rem } }

hgroup .premise { max-width: 44rem; color: var(--foreground); font-size: 1.1rem }

.inked {
  border: 2px solid var(--ink);
  background: #ffd23f;
  box-shadow: 2px 2px 0 var(--ink);
  color: var(--ink);
  font-weight: 700;
}

.inked:hover { background: #ffe27a }
.back > svg { flex: none }

.back {
  display: inline-flex;
  gap: 0.3rem;
  align-items: center;
  justify-self: start;
  text-decoration: none;
}

.preview { align-self: center; justify-self: center; width: min(100%, 24rem) }
dialog.roomy { width: 36rem }
.gap { display: grid; gap: 0.5rem }

/* A strip in miniature, with a box for each panel. */
.pips { display: flex; gap: 3px }

.pips > i {
  display: grid;
  flex: 0 1 2.2rem;
  place-items: center;
  height: 1.7rem;
  border: 1.5px dashed var(--input);
  border-radius: 2px;
  color: var(--muted-foreground);
  font: 600 0.75rem var(--font-sans);
}

.pips > .claimed {
  border-style: solid;
  background: repeating-linear-gradient(-45deg, #ffd23f 0 3px, transparent 3px 6px);
}

.pips > .written { border: 1.5px solid var(--ink); background: #ffd23f; color: var(--ink) }

.comic {
  display: grid;
  grid-template-columns: repeat(auto-fill, minmax(min(100%, 16rem), 1fr));
  gap: 0.75rem 1rem;
  margin: 0;
  padding: 0;
  list-style: none;
}

/* A character's head and an object's icon, as they appear in lists and on buttons. */
svg.portrait { flex: none; width: 1.6rem; height: 1.6rem }

svg.postcard {
  flex: none;
  width: 2.2rem;
  height: 1.6rem;
  border: 1.5px solid var(--ink);
  border-radius: 3px;
}

.token {
  display: inline-grid;
  flex: none;
  place-items: center;
  width: var(--token-size, 1.6rem);
  height: var(--token-size, 1.6rem);
  border: 1.5px solid var(--ink);
  border-radius: 50%;
  background: #fff3b0;
  color: var(--ink);
}

.token > svg { width: 68%; height: 68% }

.sign-in { width: 100%; max-width: 24rem; margin-inline: auto }
.signed-out { visibility: hidden }
.sign-in-again { width: 26rem; border: 0; background: none; box-shadow: none }
.sign-in-again[open] { display: grid; gap: 1rem }
.sign-in-again > .row { order: -1 }
.sign-in-again::backdrop { background: var(--background) }
fieldset[name=code] { display: contents }
