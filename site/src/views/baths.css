.baths {
  grid-area: baths;
  align-self: stretch;
  display: flex;
  gap: 0.35rem;
  margin: 0;
  padding: 0;
  list-style: none;
}

li {
  flex: 1 1 auto;
  display: flex;
  align-items: center;
  justify-content: center;
  gap: 0.5rem;
  margin: 0;
  padding: 0.25rem 0.4rem;
  border: 1px solid var(--line);
  border-radius: 12px;
  font-size: 0.9rem;
  transition: background 0.4s, border-color 0.4s;
}

li[aria-current] {
  border-color: var(--wax);
  background: var(--panel);
}

li.done {
  color: var(--muted-foreground);
}

li.done .vat {
  opacity: 0.5;
}

li.boil {
  flex-grow: 0.4;
  gap: 0.2rem;
}

b {
  font-weight: 600;
}

.vat {
  flex: none;
  width: 2.4rem;
}

.beads {
  display: flex;
  gap: 3px;
  margin-top: 2px;
}

.beads i {
  width: 8px;
  height: 8px;
  border-radius: 50%;
  background: var(--side);
  transition: opacity 0.4s;
}

.beads .diamond {
  border-radius: 1px;
  scale: 0.85;
  rotate: 45deg;
}

.beads .spent {
  opacity: 0.2;
}

@media (width < 76rem) {
  li {
    gap: 0.3rem;
    padding-inline: 0.25rem;
    font-size: 0.78rem;
  }

  .vat {
    width: 1.6rem;
  }

  .beads {
    gap: 2px;
  }

  .beads i {
    width: 6px;
    height: 6px;
  }
}

@media (width < 24rem) {
  .baths {
    gap: 0.2rem;
  }

  .vat {
    width: 1rem;
  }
}

/* A bead's shape says whose it is, and one that's spent is hollow. */
@media (forced-colors: active) {
  .beads i {
    border: 1px solid CanvasText;
    background: CanvasText;
  }

  .beads .spent {
    background: none;
    opacity: 1;
  }
}
