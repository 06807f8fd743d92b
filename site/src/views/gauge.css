.gauge {
  grid-area: gauge;
  display: grid;
  grid-template-columns: minmax(0, 1fr) auto;
  align-content: center;
  gap: 0.35em 0.6em;
  padding: 0.5em 0.9em;
}

p { margin: 0; }

.load {
  font-weight: bold;
  font-variant-numeric: tabular-nums;
}

.scale {
  grid-column: 1 / -1;
  position: relative;
  height: 18px;
  border: 1px solid var(--dust);
  border-radius: 3px;
}

.safe {
  position: absolute;
  z-index: 1;
  inset-block: -3px;
  border: 2px solid var(--green);
  border-radius: 3px;
  background: repeating-linear-gradient(135deg, #92dfa077 0 2px, transparent 2px 5px);
}

.level {
  position: absolute;
  inset-block: 0;
  border-right: 3px solid var(--red);
  background: radial-gradient(var(--chalk) 2.4px, transparent 3px) 0 0 / 8px 8px;
}

.advice {
  grid-column: 1 / -1;
  color: var(--yellow);
  font-weight: bold;
}

.is-safe { border-color: var(--green); }
.is-safe .advice { color: var(--green); }

@media (max-height: 480px) {
  .gauge { row-gap: 0.25em; padding-block: 0.2em; }
  .scale { height: 10px; }
}
