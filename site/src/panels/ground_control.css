.radio {
  display: flex;
  flex-wrap: wrap;
  align-items: center;
  align-content: start;
  gap: 6px 8px;
  padding: 10px 12px 12px;
  border-radius: 8px;
  background: var(--well);
  font-size: 0.9rem;
  line-height: 1.4;

  /* This keeps the log below from jumping as the advice changes. */
  @media (width >= 1080px) { min-height: 12.5rem }
}

h3 {
  display: flex;
  align-items: center;
  gap: 6px;
  margin: 0;
  color: var(--green);
  font: 700 0.75rem/1.5 var(--mono);
  letter-spacing: 0.08em;
  text-transform: uppercase;
}

.radio p { width: 100% }

small { font-size: 0.72rem }
.radio small { color: var(--dim) }

/* Its room is kept while it's empty, so that picking a label up doesn't shift the others. */
.placement {
  display: flex;
  flex-wrap: wrap;
  align-items: center;
  justify-content: center;
  gap: 0 8px;
  min-height: 28px;
}

.explanation, .placed, .declined { color: var(--amber) }
