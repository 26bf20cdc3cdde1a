.readings {
  flex: 1;
  margin: 0;
  padding: 0;
  border-radius: 8px;
  background: var(--well);
}

.log :global(th),
.log :global(td) {
  height: 34px;
  vertical-align: middle;
  padding: 0 4px;
  border-color: var(--seam);
  background: none;
  text-align: center;
}

.log :global(tr) { border-color: var(--seam) }
.log :global(tr):has([aria-pressed="true"]) { background: #ffc15e1a }

.pair {
  padding: 4px;
  font: 700 0.9rem/1.4 var(--mono);
  white-space: nowrap;
  word-spacing: -0.3em;

  &[aria-pressed="true"] {
    background: none;
    color: var(--amber);
  }
}

.check {
  display: inline-flex;
  align-items: center;
  gap: 3px;
  vertical-align: middle;
  color: var(--dim);
}

.fits { color: var(--green) }
.clashes { color: var(--red) }

/* In a narrow log this takes two lines, within the height of a row. */
.fits-if {
  color: var(--amber);
  font-size: 0.8rem;
  line-height: 1.1;
  white-space: normal;
}

.log .suspects {
  color: var(--dim);
  font-size: 0.9rem;

  strong {
    color: white;
    font: 700 1.5rem/1.2 var(--mono);
  }
}
