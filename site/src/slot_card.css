li { display: grid; grid-template: 1fr auto / minmax(0, 1fr); gap: 0.2rem; outline: none }

.blank {
  display: grid;
  gap: 0.6rem;
  place-content: center;
  justify-items: center;
  min-height: 11rem;
  padding: 1rem;
  border: 2px dashed var(--input);
  border-radius: 3px;
  text-align: center;
}

.blank p { margin: 0; overflow-wrap: anywhere }
.open { background: radial-gradient(var(--border) 1px, transparent 1.5px) 0 0 / 10px 10px }
.question { color: var(--input); font: 800 3rem / 1 var(--font-heading) }
.pencil { width: 2rem; height: 2rem }

.claimed {
  border-style: solid;
  background: repeating-linear-gradient(-45deg, var(--muted) 0 8px, transparent 8px 16px);
}

.mine { border-color: var(--primary); color: var(--primary-text); font-weight: 600 }

.credit { display: flex; gap: 0.1rem; align-items: center; min-height: 2rem; font-size: 0.85rem }

.credit > b {
  display: grid;
  flex: none;
  place-items: center;
  width: 1.4rem;
  height: 1.4rem;
  margin-inline-end: 0.3rem;
  border-radius: 50%;
  background: var(--foreground);
  color: var(--background);
  font-size: 0.75rem;
}

.writer {
  flex: 1;
  overflow: hidden;
  color: var(--muted-foreground);
  text-overflow: ellipsis;
  white-space: nowrap;
}
