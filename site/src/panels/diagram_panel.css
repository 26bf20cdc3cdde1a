.blueprint {
  position: relative;
  container-type: inline-size;
}

/* A callout is sized by the drawing's width, so that its leader line meets it at any size. */
.callout {
  position: absolute;
  translate: 0 -50%;
  display: grid;
  place-items: end center;
  width: 20cqw;
  height: 16.5cqw;
  padding-bottom: 0.5cqw;
  border: 1px solid #d7e9ff88;
  border-radius: 1.5cqw;
  background: #0a2549;
  font-size: 3.2cqw;

  &.left { left: 1cqw }
  &.right { right: 1cqw }
}

.nozzle-number {
  position: absolute;
  top: 0.4cqw;
  left: 1.3cqw;
  color: #d7e9ff;
  font: 600 1em/1.5 var(--mono);
}

.callout :global(.figure) {
  flex-direction: column;
  justify-content: end;
  gap: 0;
  line-height: 1.2;
}
