div {
  width: fit-content;
  box-shadow: 0 0 3px 3px var(--slate);
}
