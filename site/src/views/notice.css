.notice {
  grid-area: notice;
  display: flex;
  align-items: center;
  gap: 0.7em;
  min-height: 3.4em;
  padding: 0.2em 0.9em;
}

.notice :global(canvas) {
  --height: clamp(2.6rem, min(12vh, 7vw + 1.6rem), 5.4rem);
  flex: none;
  width: calc(var(--height) * 15 / 11);
  height: var(--height);
}

p {
  margin: 0;
  font-size: clamp(0.85rem, 1.45vw, 1.4rem);
  font-style: italic;
}

@media (max-height: 480px) {
  .notice { gap: 0.3em; padding-inline: 0.3em; }
  p { font-size: 0.8rem; line-height: 1.15; }
}
