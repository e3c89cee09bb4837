.dial { position: relative; container-type: inline-size }

.slot {
  position: absolute;
  display: grid;
  place-content: center;
  width: 6cqw;
  height: 6cqw;
  min-height: 0;
  margin: -3cqw;
  padding: 0;
  border-radius: 50%;
  background: none;
  cursor: pointer;
  touch-action: manipulation;
  -webkit-tap-highlight-color: transparent;
}

/* A slot takes presses over its whole twelfth of a lane, whose sides lean by tan 15°. */
.slot::before {
  --lean: calc(var(--lane) * 0.268);
  content: "";
  position: absolute;
  top: 50%;
  left: 50%;
  width: calc(var(--orbit) * 0.536 + var(--lean));
  height: var(--lane);
  clip-path: polygon(0 0, 100% 0, calc(100% - var(--lean)) 100%, var(--lean) 100%);
  translate: -50% -50%;
  rotate: var(--angle);
}

.slot:focus-visible { outline: 2px solid var(--ivory); outline-offset: 1cqw }

@media (hover: hover) {
  .slot:hover { outline: 2px dashed currentColor; outline-offset: 0.6cqw }
}

.opening {
  position: absolute;
  inset: 0;
  display: grid;
  place-content: center;
  border: max(1.5px, 0.35cqw) dashed;
  border-radius: 50%;
  background: var(--night);
  box-shadow: 0 0 2cqw color-mix(in srgb, currentColor 55%, transparent);
  pointer-events: none;
}
.opening b { color: var(--ivory); font-size: max(0.75rem, 3.2cqw); line-height: 1 }
