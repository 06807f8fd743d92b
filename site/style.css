@import "stet/look";

@palette { color: #f9dc6e; gray: cool }

:root {
  --slate: #1d2629;
  --chalk: #f3f1e7;
}

main {
  position: fixed;
  inset: 0;
  overflow: hidden;
  background: var(--slate);
  color: var(--chalk);
}

main > canvas {
  position: absolute;
  inset: 0;
  width: 100%;
  height: 100%;
}
