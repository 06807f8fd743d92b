.top-bar {
  position: absolute;
  inset: 0 0 auto;
  display: flex;
  flex-wrap: wrap;
  align-items: center;
  gap: 0.5rem 0.7rem;
  padding: 1rem 1rem 1.2rem 1.3rem;
  background: linear-gradient(var(--wiped) 55%, transparent);
}

p { margin: 0; }

.place {
  min-width: 2.1em;
  color: var(--red);
  font-size: 2.8rem;
}

.place + div {
  min-width: 9.5rem;
  margin-right: auto;
}

.clock {
  font-size: 1.35rem;
  font-weight: bold;
  font-variant-numeric: tabular-nums;
}

.dignity {
  font-size: 0.95rem;
  font-style: italic;
}

.route-map {
  display: flex;
  flex: 1;
  align-items: center;
  gap: 0.9rem;
  margin-inline: 4vw 10vw;
  white-space: nowrap;
}

.track {
  position: relative;
  flex: 1;
  border-top: 2px dashed var(--dust);
}

i {
  position: absolute;
  top: -1px;
  width: 11px;
  aspect-ratio: 1;
  translate: -50% -50%;
  border-radius: 3px;
  background: currentColor;
}

i.player {
  z-index: 1;
  width: 17px;
}

button {
  display: grid;
  place-content: center;
  width: 2.75rem;
  height: 2.75rem;
}

@media (max-width: 640px) {
  .place { font-size: 2rem; }
  .place + div { min-width: 0; }
  .route-map { order: 1; flex-basis: 100%; margin: 0; }
}

@media (max-height: 480px) {
  .top-bar { padding-block: 0.5rem; }
  .place { font-size: 2rem; }
  .clock { font-size: 1rem; }
}
