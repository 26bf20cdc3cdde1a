.radio {
  display: flex;
  flex-wrap: wrap;
  align-items: center;
  align-content: start;
  gap: 6px 8px;
  padding: 10px 12px 12px;
  border-radius: 8px;
  background: var(--well);
  font-size: 0.9rem;
  line-height: 1.4;

  /* This keeps the log below from jumping as the advice changes. */
  @media (width >= 1080px) { min-height: 12.5rem }
}

h3 {
  display: flex;
  align-items: center;
  gap: 6px;
  margin: 0;
  color: var(--green);
  font: 700 0.75rem/1.5 var(--mono);
  letter-spacing: 0.08em;
  text-transform: uppercase;
}

p { width: 100% }

small {
  color: var(--dim);
  font-size: 0.72rem;
}

.hint { color: var(--amber) }
