.chart { position: relative }

/* This keeps clear of the first three lines, and above the fourth. */
.corner {
  position: absolute;
  right: 0;
  width: min(55%, 154px);
}

/* A caption on so small a picture would hide the capsule. */
.corner :global(figcaption) {
  inset: 0 100% auto auto;
  width: 11.2ch;
  margin-right: 4px;
  padding: 0;
  background: none;
  font-size: 0.65rem;
  text-align: right;
}

.pairs {
  display: grid;
  grid-template: repeat(7, 36px) / repeat(7, minmax(0, 1fr));
  gap: 2px;
}

button {
  display: grid;
  place-content: center;
  justify-items: center;
  gap: 0;
  min-width: 0;
  min-height: 0;
  padding: 0;
  border: 1px solid transparent;
  border-radius: 5px;
  background: #323d50;

  small { color: #c5d0e0; font: 600 0.7rem/1.1 var(--mono) }

  b {
    display: flex;
    align-items: center;
    gap: 2px;
    height: 1rem;
    font: 700 1rem/1 var(--mono);
  }

  &.locked { background: var(--well); color: var(--dim) }
  &.fired { background: #173a2a; color: var(--green) }
  &.dear { border: 1px dashed #4a5872; background: none; color: var(--red) }
  &:hover { border-color: var(--dim) }
  &[aria-pressed="true"] { border: 2px solid var(--amber) }
  &:focus-visible { z-index: 1; outline-color: white }
}

.chart :global(svg) { width: 13px; height: 13px; stroke-width: 3 }

.legend {
  display: flex;
  flex-wrap: wrap;
  justify-content: space-between;
  padding-top: 4px;
  color: var(--dim);
  font-size: 0.72rem;

  span {
    display: inline-flex;
    align-items: center;
    gap: 3px;
  }
}
