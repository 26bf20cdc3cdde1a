.blueprint {
  position: relative;
  container-type: inline-size;
}

/* A tap on a drawn nozzle neither zooms nor lights up the whole drawing. */
.drawing {
  touch-action: manipulation;
  -webkit-tap-highlight-color: transparent;

  &.is-over-nozzle { cursor: pointer }
}

/* A callout is sized by the drawing's width, so that its leader line meets it at any size. */
.callout {
  position: absolute;
  translate: 0 -50%;
  display: grid;
  place-items: end center;
  width: 20cqw;

  /* On a phone, the figures stop shrinking, and still need room below the labels. */
  height: max(16.5cqw, 8.5cqw + 29px);
  padding-bottom: 0.5cqw;
  border: 1px solid #d7e9ff88;
  border-radius: 1.5cqw;
  background: #0a2549;
  font-size: max(3.2cqw, 12.5px);

  &.left { left: 1cqw }
  &.right { right: 1cqw }
}

.callout :global(.figure) {
  flex-direction: column;
  justify-content: end;
  gap: 0;
  line-height: 1.2;
}

.socket {
  position: absolute;
  inset: -1px;
  display: flex;
  align-items: start;
  justify-content: start;
  width: auto;
  padding: 0.4cqw 1.3cqw;
  border-radius: inherit;
  background: none;
  color: #d7e9ff;
  font: 600 1em/1.5 var(--mono);

  /* This is the patch of glue that the label left behind. */
  &::after {
    content: "";
    position: absolute;
    inset: 1.3cqw 6.3cqw auto;
    height: 6.2cqw;
    border: 1px dashed #d7e9ff66;
    border-radius: 3px;
  }

  &:hover { background: #ffffff12 }
  &[aria-pressed="true"] { box-shadow: 0 0 0 2px var(--amber), 0 0 16px #ffb34788 }
}

/* A label is a strip of embossed tape. */
.tape {
  display: grid;
  place-content: center;
  min-width: 36px;
  height: 34px;
  min-height: 0;
  padding: 0 6px;
  border-radius: 3px;
  background: linear-gradient(#ffd98e, #f0a637);
  box-shadow: 0 2px 4px #0009;
  color: #291900;
  font: 800 1.15rem/1 var(--mono);
  text-shadow: 0 1px #ffffff88;
  cursor: grab;
  touch-action: none;

  &.lifted { opacity: 0.25 }

  &.dragged {
    position: fixed;
    z-index: 5;
    translate: -50% -50%;
    scale: 1.2;
    pointer-events: none;
  }

  &.dead {
    background: linear-gradient(#d63c2e, #a52318);
    color: white;
    font-size: 0.9rem;
    text-shadow: 0 1px #0008;
  }

  &[aria-pressed="true"] {
    scale: 1.15;
    box-shadow: 0 0 0 2px white, 0 6px 14px #000;
  }
}

.callout .tape {
  position: absolute;
  inset: 0.8cqw 5.6cqw auto;
  width: auto;
  min-width: 0;
  height: 7cqw;
  font-size: 4.6cqw;
  rotate: -2deg;
}

/* The letter moves over, so that the DEAD tag fits beside it, clear of the figures. */
.callout.is-dead {
  width: 22cqw;
  border-color: var(--red);

  /* It grows outward, since other callouts' lines may run past its inner edge. */
  &.left { left: -1cqw }
  &.right { right: -1cqw }

  .socket::after { inset-inline: 4.9cqw 10.8cqw }
  .tape { inset-inline: 4.4cqw 10.3cqw; padding: 0 }
  .tape.dead { inset-inline: 11.7cqw 0.5cqw; font-size: 3.3cqw }
}

.tray {
  display: grid;
  flex: 1;
  align-content: center;
  gap: 4px;
  padding: 12px 8px 6px;
  border-radius: 8px;
  background: var(--well);
  color: var(--dim);
  font-size: 0.85rem;
  text-align: center;
  outline: none;
  container-type: inline-size;
}

/* If this grew a line after asking, "Or guess the rest" would come up under the player's finger. */
@container (width < 26rem) {
  .prompt { align-content: center; min-height: 2lh }
}

.loose {
  display: flex;
  flex-wrap: wrap;
  justify-content: center;
  gap: 10px;
  min-height: 34px;
  margin-bottom: 4px;
}

@media (prefers-reduced-motion: no-preference) {
  .loose .tape {
    animation: float 3.1s ease-in-out infinite alternate;

    &:nth-child(3n) { animation-duration: 2.3s; animation-delay: -1s }
    &:nth-child(2n) { animation-direction: alternate-reverse }
  }
}

@keyframes float {
  from { transform: translateY(-3px) rotate(-7deg) }
  to { transform: translateY(3px) rotate(6deg) }
}
