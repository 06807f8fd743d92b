div {
  display: grid;
  grid-auto-flow: column;
  grid-auto-columns: 1fr;
  gap: 0.4rem;
}

.lean-pads { grid-area: lean; }
.pace-pads { grid-area: pace; }

button {
  display: grid;
  grid-template-rows: auto 2em;
  place-content: center;
  place-items: center;
  min-width: 0;
  min-height: 4.4rem;
  padding: 0.2rem;
  font-size: 0.85rem;
  line-height: 1;
  text-align: center;
  white-space: normal;
  touch-action: none;
}

button :global(svg) {
  width: 1.6rem;
  height: 1.6rem;
}

button.panel[aria-pressed="true"] {
  background: var(--yellow);
  color: var(--slate);
}

@media (max-height: 480px) {
  button { font-size: 0.75rem; }
}
