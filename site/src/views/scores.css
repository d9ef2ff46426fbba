.score {
  display: grid;
  gap: 0.5rem;
  transition: border-color 0.3s, box-shadow 0.3s;
}

.score.moving {
  border-color: var(--side);
  box-shadow: 0 0 1.2rem -0.4rem var(--side);
}

.score header {
  display: flex;
  align-items: center;
  gap: 0.5rem;
}

.score header div {
  flex: 1;
}

.score h2 {
  color: var(--side);
}

.score h2 small {
  color: var(--foreground);
  font: 0.85rem var(--font-sans);
}

.points {
  font: 600 2.3rem / 1 var(--font-heading);
  font-variant-numeric: lining-nums;
}

.change {
  padding: 0.1rem 0.4rem;
  border-radius: 1rem;
  background: var(--side);
  color: var(--night);
  font-size: 0.85rem;
  font-weight: 700;
}

ul {
  display: grid;
  grid-template-columns: repeat(3, 1fr);
  gap: 0.35rem;
  margin: 0;
  padding: 0;
  list-style: none;
}

li {
  margin: 0;
}

.target {
  --swatch-size: 2rem;

  display: grid;
  grid-template-columns: auto 1fr;
  align-items: center;
  align-content: start;
  gap: 0;
  width: 100%;
  height: 100%;
  padding: 0.4rem;
  border-radius: 8px;
  background: var(--well);
  line-height: 1.2;
  text-align: start;
}

.target:hover {
  background: rgb(255 255 255 / 0.09);
}

.target[aria-pressed="true"] {
  box-shadow: inset 0 0 0 2px var(--side);
}

.lost-cause {
  justify-self: start;
  margin-block: -0.15rem -0.25rem;
  color: var(--muted-foreground);
  font-size: 0.78rem;
}

.lost-cause[aria-pressed="true"] {
  color: var(--side);
}

.target b {
  font-size: 1.15rem;
  text-align: center;
}

.target .name {
  grid-column: 1 / -1;
  margin-top: 0.25rem;
  font-size: 0.85rem;
}

.target small {
  grid-column: 1 / -1;
  display: grid;
  color: var(--muted-foreground);
  font-size: 0.72rem;
}

.target small span + span::before {
  content: "+ ";
}

.forecast {
  display: grid;
  grid-template-columns: 9.5rem 1fr;
  gap: 0.7rem;
}

.forecast canvas {
  width: 100%;
  border-radius: 4px;
}

.forecast p {
  margin-top: 0.25rem;
  font-size: 0.78rem;
}
