.top-bar {
  position: absolute;
  inset: 0 0 auto;
  display: grid;
  grid-template:
    "place figures notice buttons"
    "map map notice buttons" 1fr
    / auto minmax(9rem, 1fr) minmax(0, 38rem) auto;
  align-items: start;
  gap: 0.2rem 0.6rem;
  padding: 0.9rem 0.9rem 1.2rem 1.3rem;
  background: linear-gradient(var(--wiped) 55%, transparent);
}

p { margin: 0; }

.place {
  grid-area: place;
  width: 2.1em;
  color: var(--red);
  font-size: 2.8rem;
}

.figures { grid-area: figures; }

.clock {
  font-size: 1.35rem;
  font-weight: bold;
  font-variant-numeric: tabular-nums;
}

.dignity {
  font-size: 0.95rem;
  font-style: italic;
}

.route-map {
  grid-area: map;
  display: flex;
  align-items: center;
  gap: 0.9rem;
  max-width: 28rem;
  margin-left: 0.7rem;
  white-space: nowrap;
}

.track {
  position: relative;
  flex: 1;
  border-top: 2px dashed var(--dust);
}

i {
  position: absolute;
  top: -1px;
  width: 11px;
  aspect-ratio: 1;
  translate: -50% -50%;
  border-radius: 3px;
  background: currentColor;
}

i.player {
  z-index: 1;
  width: 17px;
}

button {
  display: grid;
  place-content: center;
  width: 2.75rem;
  height: 2.75rem;
}

.buttons {
  grid-area: buttons;
  display: flex;
  gap: 0.4rem;
}

@media (max-width: 640px), (max-height: 480px) {
  .top-bar { grid-template-columns: auto minmax(5.5rem, 1fr) minmax(0, 22rem) auto; background: none; }
  .place { font-size: 2rem; }
  .clock { font-size: 1rem; }
  .dignity, .route-map { font-size: 0.84rem; }
}

@media (max-width: 640px) and (orientation: portrait) {
  .top-bar {
    grid-template: "place figures buttons" "map map map" "notice notice notice" / auto 1fr auto;
    padding-left: 0.9rem;
  }
}
