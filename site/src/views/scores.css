.score {
  display: grid;
  grid-template-columns: minmax(0, 1fr);
  gap: 0.5rem;
  transition: border-color 0.3s, box-shadow 0.3s;
}

.score.moving {
  border-color: var(--side);
  box-shadow: 0 0 1.2rem -0.4rem var(--side);
}

.score header {
  display: flex;
  align-items: center;
  gap: 0.5rem;
}

.score header div {
  flex: 1;
}

.score h2 {
  color: var(--side);
}

.score h2 small {
  color: var(--foreground);
  font: 0.85rem var(--font-sans);
}

.points {
  font: 600 2.3rem / 1 var(--font-heading);
  font-variant-numeric: lining-nums;
}

.change {
  padding: 0.1rem 0.4rem;
  border-radius: 1rem;
  background: var(--side);
  color: var(--night);
  font-size: 0.85rem;
  font-weight: 700;
}

ul {
  display: grid;
  grid-template-columns: repeat(3, 1fr);
  gap: 0.35rem;
  margin: 0;
  padding: 0;
  list-style: none;
}

li {
  margin: 0;
}

.vacant {
  min-height: 4.9rem;
  border: 1px dashed var(--border);
  border-radius: 8px;
}

.target {
  --swatch-size: 2rem;

  display: grid;
  grid-template-columns: auto 1fr;
  align-items: center;
  align-content: start;
  gap: 0;
  width: 100%;
  height: 100%;
  padding: 0.4rem;
  border-radius: 8px;
  background: var(--well);
  line-height: 1.2;
  text-align: start;
}

.target:hover {
  background: rgb(255 255 255 / 0.09);
}

.target[aria-pressed="true"] {
  box-shadow: inset 0 0 0 2px var(--side);
}

.lost-cause {
  justify-self: start;
  margin-block: -0.15rem -0.25rem;
  color: var(--muted-foreground);
  font-size: 0.78rem;
}

.lost-cause:disabled {
  opacity: 1;
  text-decoration: none;
}

.lost-cause[aria-pressed="true"] {
  color: var(--side);
}

.target b {
  font-size: 1.15rem;
  text-align: center;
}

.target .name {
  grid-column: 1 / -1;
  margin-top: 0.25rem;
  font-size: 0.85rem;
}

.target small {
  grid-column: 1 / -1;
  display: grid;
  color: var(--muted-foreground);
  font-size: 0.72rem;
}

.target small span + span::before {
  content: "+ ";
}

.forecast {
  display: grid;
  grid-template-columns: 9.5rem 1fr;
  gap: 0.7rem;
}

.forecast canvas {
  width: 100%;
  border-radius: 4px;
}

.forecast p {
  margin-top: 0.25rem;
  font-size: 0.78rem;
}

/* A tall window has room for the forecast at the column's full width. */
@media (width >= 68rem) and (height >= 54rem) {
  .forecast {
    grid-template-columns: 1fr;
  }
}

@media (width < 44rem) {
  .score {
    gap: 0.25rem;
    padding: 0.35rem 0.45rem;
  }

  .score.circle {
    grid-area: circle;
  }

  .score.diamond {
    grid-area: diamond;
  }

  .forecast {
    grid-area: forecast;
  }

  .score header {
    gap: 0.2rem;
  }

  .score header div {
    min-width: 0;
  }

  .score h2 {
    overflow: hidden;
    font-size: 1rem;
    text-overflow: ellipsis;
    white-space: nowrap;
  }

  .score h2 small,
  .lost-cause,
  .change {
    font-size: 0.7rem;
  }

  .score header p,
  .target small {
    display: none;
  }

  .points {
    font-size: 1.4rem;
  }

  ul {
    gap: 0.2rem;
  }

  /* It's as tall as a color, so that a pick doesn't move what's below. */
  .vacant {
    min-height: 2.82rem;
  }

  .target {
    --swatch-size: 1.4rem;

    padding: 0.25rem;
  }

  .target b {
    font-size: 0.9rem;
  }

  .target .name {
    margin-top: 0.1rem;
    font-size: 0.68rem;
  }

  .lost-cause {
    min-height: 0;
    margin-block: 0;
  }
}

/* A side has no color to match with its beads, so its name has their shape. */
@media (forced-colors: active) {
  .score h2::before {
    content: "";
    display: inline-block;
    width: 0.65em;
    height: 0.65em;
    margin-inline-end: 0.3em;
    background: CanvasText;
    clip-path: circle();
  }

  .score.diamond h2::before {
    clip-path: polygon(50% 0, 100% 50%, 50% 100%, 0 50%);
  }
}
