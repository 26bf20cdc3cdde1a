.models {
  display: grid;
  gap: 8px;
}

.model {
  display: grid;
  grid-template-columns: 1fr auto;
  gap: 2px 12px;
  padding: 12px 14px;
  border: 1px solid var(--seam);
  border-radius: 8px;
  background: var(--well);
  text-align: left;

  &:hover { border-color: var(--amber) }

  b { font: 700 1.05rem/1.4 var(--mono) }

  small {
    grid-column: 1 / 3;
    color: var(--dim);
  }
}

.best {
  display: flex;
  gap: 2px;
  color: #4a5872;
}

.earned { color: var(--amber) }
.earned :global(svg) { fill: currentColor }
