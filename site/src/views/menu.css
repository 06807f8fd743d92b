.menu {
  position: absolute;
  inset: 0;
  display: flex;
  flex-direction: column;
  justify-content: space-between;
  overflow-y: auto;
}

header {
  padding: clamp(1rem, 4vh, 2.5rem) 1.5rem 2.5rem;
  background: linear-gradient(var(--slate) 30%, var(--wiped) 70%, transparent);
  text-align: center;
}

h1 {
  display: flex;
  flex-wrap: wrap;
  justify-content: center;
  gap: 0.2em 0.45em;
  margin: 0;
  font-size: clamp(1.6rem, 4.4vw, 4.2rem);
}

header p {
  margin: 0.6rem 0 0;
  color: var(--yellow);
  font-size: clamp(1rem, 1.7vw, 1.45rem);
  font-style: italic;
  text-wrap: balance;
}

.departures {
  padding: 3rem max(1.4rem, 50vw - 36rem) clamp(1.4rem, 4vh, 2.5rem);
  background: linear-gradient(transparent, var(--wiped) 3rem 50%, transparent);
}

.lessons {
  display: grid;
  grid-template-columns: repeat(4, minmax(0, 1fr));
  gap: 0.4rem 1.5rem;
  margin: 0;
  padding: 0;
}

.rule {
  margin: 0.6rem 0 1.1rem;
  text-align: center;
  text-wrap: balance;
}

.lessons li {
  display: flex;
  align-items: center;
  gap: 0.7rem;
  margin: 0;
  text-wrap: balance;
}

kbd {
  flex: 0 0 3.6rem;
  padding: 0.3rem 0;
  border: 2px solid var(--dust);
  border-radius: var(--wobble);
  background: none;
  color: inherit;
  font-size: 1.1rem;
  text-align: center;
}

b { color: var(--yellow); }

nav {
  display: grid;
  grid-template-columns: repeat(4, minmax(0, 1fr));
  gap: 0.8rem;
}

nav button {
  display: grid;
  grid-template-columns: minmax(0, 1fr);
  align-content: start;
  gap: 0.2rem;
  padding: 0.9rem 1rem;
  text-align: left;
  white-space: normal;
}

nav strong { font-size: 1.15rem; }
nav small { color: var(--yellow); font-size: 0.95em; }

@media (max-width: 960px) {
  .lessons { grid-template-columns: repeat(2, minmax(0, 1fr)); }
}

@media (max-width: 640px) {
  nav { grid-template-columns: repeat(2, minmax(0, 1fr)); }
}

@media (max-width: 480px) {
  .departures {
    padding-top: 1.5rem;
    background: linear-gradient(transparent, var(--wiped) 1.5rem 50%, transparent);
  }

  .lessons { grid-template-columns: none; }
  kbd { flex-basis: 3rem; padding-block: 0.15rem; font-size: 0.95rem; }
}

@media (max-width: 640px), (max-height: 480px) {
  .menu { font-size: 0.88rem; }
  header { padding-bottom: 1rem; }
  nav button { padding: 0.6rem; }
  nav strong { font-size: 0.8rem; }
}

/* On a phone held sideways, the lessons share one row, and so do the routes. */
@media (max-height: 480px) and (orientation: landscape) {
  .menu { font-size: 0.82rem; }
  header { padding: 0.9rem 1rem 1.2rem; }
  header p { margin-top: 0.2rem; }

  .departures {
    padding: 0.6rem 1rem 1rem;
    background: linear-gradient(transparent, var(--wiped) 0.6rem 50%, transparent);
  }

  .lessons { grid-template-columns: repeat(4, minmax(0, 1fr)); column-gap: 0.5rem; }
  .lessons li { gap: 0.4rem; }
  kbd { flex-basis: 2.6rem; font-size: 0.85rem; white-space: nowrap; }
  .rule { margin-block: 0.4rem 0.6rem; }
  nav { grid-template-columns: repeat(4, minmax(0, 1fr)); gap: 0.5rem; }
  nav button { gap: 0.1rem; padding: 0.4rem; }
}
