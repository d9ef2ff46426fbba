.tools {
  display: flex;
  gap: 0.5rem;
}

.tools .segmented,
.tools .segmented button {
  flex: 1;
}

.tools button[aria-pressed="true"] {
  background: var(--wax);
  color: var(--night);
}

.stamps {
  display: grid;
  grid-template-columns: repeat(3, 1fr);
  gap: 0.35rem;
}

.stamps button {
  display: grid;
  justify-items: center;
  gap: 0;
  padding: 0.15rem 0 0.2rem;
  border-radius: 8px;
  background: var(--well);
  color: var(--muted-foreground);
  font-size: 0.72rem;
  line-height: 1.1;
}

.stamps button:hover:enabled {
  background: rgb(255 255 255 / 0.09);
}

.stamps button[aria-pressed="true"] {
  box-shadow: inset 0 0 0 2px var(--wax);
  color: var(--foreground);
}

.stamps button:disabled {
  opacity: 0.25;
}

.stamps svg {
  width: 2.5rem;
  height: 2.5rem;
  fill: #c9824e;
}

.stamps button[aria-pressed="true"] svg {
  fill: var(--wax);
}

.stamps circle {
  fill: var(--night);
}

@media (width < 44rem) {
  .stamps {
    grid-template-columns: repeat(9, minmax(0, 1fr));
    gap: 0.15rem;
  }

  .stamps button {
    min-width: 0;
    font-size: 0.6rem;
  }

  .stamps svg {
    width: 100%;
    height: 2.1rem;
  }
}

@media (forced-colors: active) {
  .stamps button[aria-pressed="true"] {
    --wax: HighlightText;
    --night: Highlight;
  }
}
