.carried {
  position: fixed;
  z-index: 10;
  width: calc(var(--stage) * 0.72 / var(--columns));
  aspect-ratio: 1;
  translate: -50% -50%;
  rotate: -8deg;
  filter: drop-shadow(4px 14px 8px rgb(40 20 0 / 0.35));
  pointer-events: none;
}
