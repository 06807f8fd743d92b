.notice {
  grid-area: notice;
  display: flex;
  align-items: center;
  gap: 0.7em;
  min-height: 3.4em;
  padding: 0.2em 0.9em;
}

p {
  margin: 0;
  font-size: clamp(0.9rem, 1.4vw, 1.4rem);
  font-style: italic;
}
