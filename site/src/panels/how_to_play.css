.sum {
  display: block;
  padding: 6px 14px;
  border-radius: 8px;
  background: var(--well);

  div {
    display: grid;
    grid-template-columns: 6rem 1fr;
    padding: 4px 0;

    &:last-child { border-top: 1px solid var(--dim) }
  }

  dd { margin: 0 }
}

p:first-of-type { color: inherit }
h2 { outline: none }
