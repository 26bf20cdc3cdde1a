.debrief {
  display: grid;
  gap: 8px;
  font-size: 0.9rem;
  line-height: 1.4;
}

h3 {
  margin: 0;
  color: var(--red);
  font: 700 1.5rem/1.3 var(--mono);
  outline: none;
}

.docked h3 { color: var(--green) }

h4 {
  margin: 2px 0 0;
  color: var(--dim);
  font-size: 0.8rem;
}

.stars,
.answer {
  display: grid;
  gap: 4px;
  margin: 0;
  padding: 0;
  color: var(--dim);
  list-style: none;

  li { margin: 0 }
}

.stars li {
  display: flex;
  align-items: center;
  gap: 8px;
}

.earned { color: var(--amber) }
.earned :global(svg) { fill: currentColor }

/* The two columns are the two sides of the diagram. */
.answer {
  grid-template: repeat(4, auto) / 1fr 1fr;
  grid-auto-flow: column;
  font-family: var(--mono);

  li {
    padding: 2px 8px;
    border-radius: 5px;
    background: var(--well);
  }

  b { color: var(--green) }
  .wrong b { color: var(--red) }
}

.reckoning {
  display: grid;
  grid-template-columns: 1fr 1fr;
  gap: 4px;
  margin: 0;

  div {
    display: block;
    padding: 2px 8px;
    border-radius: 5px;
    background: var(--well);
  }

  dt { color: var(--dim); font-size: 0.8rem }
  dd { text-wrap: balance; margin: 0; color: var(--amber); font-family: var(--mono) }
}
