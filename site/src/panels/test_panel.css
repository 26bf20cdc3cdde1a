.readouts {
  display: grid;
  grid-template-columns: repeat(3, 1fr);
  margin: 2px 0 0;
  text-align: center;

  dt {
    color: var(--dim);
    font-size: 0.8rem;
  }

  dd {
    margin: 0;
    height: 1.7rem;
    font-size: 1.2rem;
  }
}

.switches {
  display: grid;
  grid-template-columns: repeat(8, minmax(0, 1fr));
  padding: 4px;
  border-radius: 10px;
  background: linear-gradient(#3a4558, #2a3343);
  box-shadow: inset 0 1px #ffffff22, 0 2px 4px #0008;
}

.toggle {
  display: grid;
  justify-items: center;
  justify-content: center;
  gap: 4px;
  min-width: 0;
  padding: 8px 0 2px;
  font: 700 1rem/1.3 var(--mono);

  &[aria-pressed="true"] {
    color: var(--amber);
    background: none;

    .slot { box-shadow: inset 0 2px 5px #000, 0 0 12px #ffb34799 }

    .lever {
      translate: 0 0;
      background: linear-gradient(#fff0cf, #f2a02c);
    }
  }
}

.slot {
  width: 26px;
  height: 52px;
  padding: 3px;
  border-radius: 7px;
  background: var(--well);
  box-shadow: inset 0 2px 5px #000, 0 1px #ffffff22;
}

.lever {
  display: block;
  height: 23px;
  border-radius: 4px;
  background: linear-gradient(#eef2f8, #8793a6);
  box-shadow: inset 0 -3px #0003;
  translate: 0 23px;
  transition: translate 90ms;
}

.fuel {
  display: grid;
  grid-template-columns: 1fr auto;
  gap: 4px;
  font-size: 0.85rem;
}

.tank {
  display: flex;
  grid-area: 2 / 1 / 3 / 3;
  gap: 2px;

  span {
    flex: 1;
    height: 10px;
    border-radius: 2px;
    background: #ffffff14;
    transition: background 400ms;
  }

  /* Without a chart, the units are grouped by the test that they'll pay for. */
  &.in-pairs span:nth-child(even):not(:last-child) { margin-right: 4px }

  .full { background: var(--amber) }
}
