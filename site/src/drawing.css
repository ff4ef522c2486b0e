/* A panel is ink on paper, in dark mode too. Its sizes go by its own width, so it scales whole. */
.drawing { container-type: inline-size; display: grid; min-width: 0 }

.panel {
  --line: max(1px, 0.5cqw);
  position: relative;
  isolation: isolate;
  display: flex;
  flex-direction: column;
  min-width: 0;
  min-height: 76cqw;
  overflow: hidden;
  border: max(2px, 0.8cqw) solid var(--ink);
  border-radius: 3px;
  outline: 1px solid var(--border);
  color: var(--ink);
  font: max(12px, 3.9cqw) / 1.25 var(--font-lettering);
  print-color-adjust: exact;
}

.panel p { margin: 0; overflow-wrap: anywhere }

.backdrops { position: absolute; inset: 0; z-index: -1; display: flex }
.backdrops > div { display: flex; flex-basis: 0; align-items: end; min-width: 0 }
.backdrops > div + div { box-shadow: 0 0 0 var(--line) var(--ink); z-index: 1 }
.scenery { width: 100%; height: 57.5cqw }

.caption {
  align-self: start;
  max-width: 92%;
  padding: 1.4cqw 2.6cqw;
  background: #fff3b0;
  box-shadow: 0 0 0 var(--line) var(--ink);
  font-style: italic;
}

.balloons {
  display: grid;
  flex: 1;
  gap: 3.4cqw;
  align-content: end;
  justify-items: start;
  padding: 2.5cqw 2.5cqw 2cqw;
}

/* Moving it along by a share of the panel, and back by that share of itself, keeps a balloon
   inside the panel with its tail over the speaker. */
.balloon {
  position: relative;
  left: var(--across);
  translate: calc(-1 * var(--across));
  min-width: 30%;
  max-width: 84%;
  padding: 1.6cqw 3.4cqw 2cqw;
  border: var(--line) solid var(--ink);
  border-radius: 4.5cqw;
  background: #fff;
  text-align: center;
}

.balloon b {
  display: block;
  color: #6b625c;
  font: 700 0.68em / 1.3 var(--font-sans);
  text-transform: uppercase;
}

.balloon::after {
  content: "";
  position: absolute;
  top: 100%;
  left: var(--across);
  width: 3cqw;
  height: 3cqw;
  border: inherit;
  border-top: 0;
  border-left: 0;
  background: inherit;
  translate: -50% -42%;
  rotate: 45deg;
}

.shouts { border-radius: 0; background: #ffe766; font-weight: 700; text-transform: uppercase }
.whispers { border-style: dashed; color: #57504b; font-style: italic }
.thinks { border-radius: 9cqw; background: #f1f4ff }

.thinks::after {
  width: 2.4cqw;
  height: 2.4cqw;
  border: inherit;
  border-radius: 50%;
  translate: -50% 35%;
}

.stage, .players { display: flex }
.set { display: grid; flex-basis: 0; grid-template-columns: minmax(0, 1fr); min-width: 0 }
.player { position: relative; display: grid; flex: 1 1 0; justify-items: center; min-width: 0 }
.figure { width: 20cqw; height: auto }

.held {
  --token-size: 8cqw;
  position: absolute;
  top: 24cqw;
  left: calc(50% + 4.4cqw);
  display: flex;
  flex-direction: column-reverse;
  translate: 0 -100%;
}

.name, .place {
  max-width: 100%;
  overflow: hidden;
  font: 700 max(9px, 3cqw) / 1.6 var(--font-sans);
  text-overflow: ellipsis;
  white-space: nowrap;
}

.place {
  padding-inline: 1cqw;
  background: var(--ink);
  color: #fff;
  text-align: center;
  text-transform: uppercase;
}

.thumbnail :is(.name, .place) { display: none }
.thumbnail .stage { padding-bottom: 7cqw }
