.flight {
  display: grid;
  grid-template-columns: minmax(0, calc((100dvh - 100px) * 4 / 3)) 350px;
  justify-content: center;
  align-items: start;
  gap: 14px;

  @media (width < 900px) { grid-template-columns: minmax(0, 1fr) }
}

.panel {
  align-self: stretch;
  outline: none;
}

.ghost { margin-top: auto }

.burns {
  margin: 0;
  padding: 4px;
  border-radius: 8px;
  background: var(--well);
  font-size: 0.85rem;

  li {
    display: grid;
    grid-template-columns: 1fr 3.4rem 4.8rem;
    align-items: baseline;
    margin: 0;
    padding: 3px 8px;
    border-radius: 5px;
  }

  b {
    color: var(--amber);
    font-family: var(--mono);
  }
}

.burning { background: #5fd4ff2a }

.result {
  color: var(--dim);
  text-align: right;
}

.good { color: var(--green) }
.bad { color: var(--red) }
