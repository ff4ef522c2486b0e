.own-claim {
  display: flex;
  gap: 0.6rem;
  align-items: center;
  padding: 0.7rem 1rem;
  border: 2px solid var(--ink);
  border-radius: var(--radius);
  background: #fff3b0;
  color: var(--ink);
  overflow-wrap: anywhere;
  text-decoration: none;
}

.own-claim:hover { background: #ffe766 }

.covers {
  display: grid;
  grid-template-columns: repeat(auto-fill, minmax(min(100%, 20rem), 1fr));
  gap: 1.25rem;
  margin: 0;
  padding: 0;
  list-style: none;
}

.cover {
  position: relative;
  display: grid;
  grid-template: auto auto 1fr auto auto / minmax(0, 1fr);
  gap: 0.6rem;
  padding: 1rem;
  transition: box-shadow 0.1s;
}

.cover:hover { border-color: var(--foreground); box-shadow: 4px 4px 0 var(--foreground) }
.cover h2 { margin: 0; font-size: 1.15rem; font-weight: 800; overflow-wrap: anywhere }
.cover a { color: inherit; text-decoration: none }
.cover a::after { content: ""; position: absolute; inset: 0; z-index: 1 }
.blurb { margin: 0; color: var(--muted-foreground); overflow-wrap: anywhere }

.ends { display: grid; grid-template-columns: 1fr 2rem 1fr; align-items: center }
.between { color: var(--primary-text); font: 800 1.6rem var(--font-heading); text-align: center }
.pips > i { flex: 1; height: 0.8rem }
