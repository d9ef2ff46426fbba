.offers {
  display: grid;
  grid-auto-rows: 1fr;
  grid-template-columns: repeat(2, minmax(0, 1fr));
  gap: 0.35rem;
}

.offer {
  --swatch-size: 2rem;

  position: relative;
  display: grid;
  grid-template: auto 1fr / 1fr;
  align-items: center;
  gap: 0.3rem;
  padding: 0.45rem 0.5rem;
  border-radius: 8px;
  background: var(--well);
  font-size: 0.78rem;
  line-height: 1.25;
  text-align: start;
  touch-action: manipulation;
}

.offer:hover:not([aria-disabled="true"]) {
  background: rgb(255 255 255 / 0.09);
}

/* The colors stay easy to read while the computer picks. */
.offer[aria-disabled="true"] {
  opacity: 1;
  cursor: default;
}

.offer.taken {
  background: none;
  box-shadow: inset 0 0 0 1px var(--line);
}

.offer:has(.flag) {
  box-shadow: inset 0 0 0 2px var(--wax);
}

.flag {
  position: absolute;
  top: -0.45rem;
  right: 0.4rem;
  padding: 0 0.4rem;
  border-radius: 1rem;
  background: var(--wax);
  color: var(--night);
  font-size: 0.9em;
  font-weight: 700;
}

.color {
  display: flex;
  align-items: center;
  gap: 0.5rem;
  font-size: 0.95rem;
}

.taken .color {
  opacity: 0.6;
}

.holder {
  color: var(--side);
  font-weight: 600;
}

.needs {
  display: grid;
  color: var(--muted-foreground);
  white-space: nowrap;
}

.needs i {
  color: var(--foreground);
  font-style: normal;
  font-weight: 600;
}

.needs .waxed i {
  color: var(--wax);
}

@media (width < 44rem) {
  .order {
    order: 1;
  }

  .offers {
    gap: 0.2rem;
  }

  .offer {
    --swatch-size: 1.6rem;

    grid-template: auto / 2.3rem 1fr;
    gap: 0.3rem;
    padding: 0.2rem;
    font-size: clamp(0.66rem, 3.2vw, 0.78rem);
  }

  .color {
    flex-direction: column;
    gap: 0.1rem;
    font-size: 0.66rem;
  }
}
