@import "stet/look";

@palette { color: #ffb347; gray: cool }

:root {
  --mono: ui-monospace, Menlo, Consolas, "DejaVu Sans Mono", monospace;
  --amber: #ffc15e;
  --red: #ff8a7e;
  --green: #8cf0a0;
  --dim: #9aa8bd;
  --well: #0a0e16;
  --seam: #2a3446;
}

body {
  min-height: 100dvh;
  background: radial-gradient(120% 80% at 50% 0, #151d2e, #070a11);
}

canvas {
  display: block;
  width: 100%;
  height: auto;
  border-radius: 8px;
}

.cockpit {
  display: grid;
  gap: 14px;

  /* The panels grow taller as they grow wider, and should fit the window. */
  max-width: clamp(1080px, 172dvh, 1600px);
  margin: auto;
  padding: 16px 20px;
  background: none;
}

dialog {
  border: 1px solid var(--seam);
  background: #161e2b;
}

.masthead {
  display: flex;
  flex-wrap: wrap;
  align-items: center;
  gap: 4px;
}

.serial {
  margin: 0 auto 0 0;
  color: var(--amber);
  font: 600 0.9rem/1.3 var(--mono);

  small { display: block; color: var(--dim) }
}

.masthead h1 {
  margin: 0 14px 0 0;
  font: 700 1.3rem/1.3 var(--mono);
  letter-spacing: 0.06em;
  text-transform: uppercase;
}

.workbench {
  display: grid;
  grid-template-columns: minmax(0, 37fr) minmax(0, 33fr) minmax(0, 52fr);
  gap: 14px;
  counter-reset: step;

  h2::before {
    counter-increment: step;
    content: counter(step) " ";
    color: var(--amber);
  }
}

.panel {
  display: flex;
  flex-direction: column;
  gap: 10px;
  padding: 12px 14px 14px;
  border: 1px solid var(--seam);
  border-radius: 14px;
  background: linear-gradient(#1a2231, #131a26);
  box-shadow: inset 0 1px #ffffff12, 0 10px 30px #0006;

  p { margin: 0 }

  h2 {
    margin: 0;
    font: 700 0.8rem/1.6 var(--mono);
    letter-spacing: 0.1em;
    text-transform: uppercase;
  }
}

.camera {
  position: relative;
  margin: 0;

  figcaption {
    position: absolute;
    inset: 6px auto auto 6px;
    margin: 0 6px 0 0;
    padding: 2px 6px;
    border-radius: 4px;
    background: #02030acc;
    color: #c5d0e0;
    font: 600 0.75rem/1.4 var(--mono);
  }
}

button.big {
  min-height: 46px;
  font-size: 1rem;
  font-weight: 700;

  &:disabled {
    opacity: 1;
    border: 1px dashed #4a5872;
    background: none;
    color: var(--dim);
  }
}

/* The gauges on the canvas use these three colors too. */
.sideways { color: #5fd4ff }
.forward { color: #b6f06e }
.spin { color: #ff9ecb }

.figures {
  display: grid;
  grid-template-columns: repeat(3, 1fr);
  width: 100%;
}

.figure {
  display: inline-flex;
  align-items: center;
  justify-content: center;
  gap: 0.2em;
  font-family: var(--mono);
  font-weight: 700;
  white-space: nowrap;

  svg { width: 0.9em; height: 0.9em; stroke-width: 3 }
  &.zero { color: var(--dim) }
}

/* On a tablet, the diagram stays in view beside the other two panels, if all of it fits. */
@media (width < 1080px) {
  .workbench { grid-template-columns: minmax(0, 37fr) minmax(0, 52fr) }
  .workbench .diagram { grid-area: 1 / 2 / 3 / 3; align-self: start }

  @media (height >= 750px) {
    .workbench .diagram { position: sticky; top: 14px }
  }
}

@media (width < 900px) {
  .masthead h1 {
    width: 100%;
    font-size: 1.15rem;
  }
}

@media (width < 740px) {
  .cockpit { padding: 12px 8px }
  .serial:has(small) { width: 100% }
  .panel { padding-inline: 10px }
  .workbench { grid-template-columns: minmax(0, 1fr) }
  .workbench .diagram { grid-area: auto; position: static }
}
