@import "stet/look";

@palette { color: #f9dc6e; gray: cool }

/* The colors match the chalks in src/picture/chalk.stet. */
:root {
  --slate: #1d2629;
  --chalk: #f3f1e7;
  --red: #ff8070;
  --yellow: #f9dc6e;
  --green: #92dfa0;
  --blue: #86cff7;
  --dust: #f3f1e799;
  --wiped: #1d2629e6;
  --wobble: 14px 4px 12px 5px / 5px 12px 4px 14px;
  --font-sans: "Chalkboard SE", "Iowan Old Style", Georgia, "Liberation Serif", serif;
  --font-size: 1.06rem;
}

main {
  position: fixed;
  inset: 0;
  overflow: hidden;
  outline: none;
  background: var(--slate);
  color: var(--chalk);
  line-height: 1.25;
}

main > canvas {
  position: absolute;
  inset: 0;
  width: 100%;
  height: 100%;
}

/* The slate's wooden frame. */
main::after {
  content: "";
  position: absolute;
  inset: 0;
  border: 7px solid;
  border-color: #8a6540 #70502f #5f4226 #7c5936;
  pointer-events: none;
}

.chalked {
  display: block;
  max-width: 100%;
  height: 1em;
  fill: none;
  stroke: currentColor;
  stroke-width: 1.8;
  stroke-linecap: round;
  stroke-linejoin: round;
  mask-image: url(./grain.svg);
}

.panel {
  border: 2px solid var(--dust);
  border-radius: var(--wobble);
  background: var(--wiped);
  color: var(--chalk);
}

button.panel:hover {
  border-color: var(--yellow);
  background: #2c3739;
}

.countdown {
  position: absolute;
  top: 42%;
  left: 72%;
  margin: 0;
  translate: -50% 0;
  color: var(--yellow);
  font-size: 20vmin;
}

/* There are two pads under the left thumb, and three under the right. */
.console {
  --pad: 4rem;
  position: absolute;
  inset: auto 0.9rem 0.9rem;
  display: grid;
  grid-template: "lean gauge pace" / calc(2 * var(--pad) + 0.4rem) minmax(0, 28rem) calc(3 * var(--pad) + 0.8rem);
  justify-content: space-between;
  align-items: end;
  gap: 0.4rem;
  user-select: none;
  -webkit-user-select: none;
}

@media (max-width: 760px), (max-height: 480px) {
  .console { font-size: 0.84rem; }
}

@media (max-height: 480px) {
  .console { --pad: clamp(2.8rem, 8vw, 4rem); bottom: 0.6rem; }
}

@media (max-width: 640px) and (orientation: portrait) {
  .console { grid-template: "gauge gauge" "lean pace" / 2fr 3fr; }
  .countdown { top: 55%; }
}

dialog.panel {
  --background: var(--slate);
  --card: var(--slate);
  --popover: var(--slate);
  width: min(36rem, 100vw - 2rem);
  background: var(--slate);
}

dialog::backdrop {
  background: #1d262955;
  backdrop-filter: none;
}

dialog h2 { font-size: 2.2rem; }

dialog .row button {
  min-height: 2.75rem;
  border: 2px solid var(--dust);
  border-radius: var(--wobble);
}

@media (max-width: 640px), (max-height: 480px) {
  dialog.panel { --spacing: 2.6px; }
  dialog h2 { font-size: 1.6rem; }
  dialog p { font-size: 0.88rem; }
}
