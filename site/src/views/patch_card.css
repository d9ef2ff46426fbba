.patch {
  display: grid;
  gap: 0.55rem;
}

header {
  --swatch-size: 2.4rem;

  display: flex;
  align-items: center;
  gap: 0.6rem;
}

ol,
ul,
li {
  margin: 0;
  padding: 0;
  list-style: none;
}

.record {
  display: grid;
  grid-template-columns: repeat(3, 1fr);
  gap: 0.35rem;
  font-size: 0.75rem;
  line-height: 1.25;
  text-align: center;
}

.record li {
  padding: 0.2rem;
  border: 1px solid transparent;
  border-radius: 6px;
  background: var(--well);
  color: var(--muted-foreground);
}

.record b {
  display: block;
}

.record .taken {
  background: rgb(255 240 210 / 0.16);
  color: var(--foreground);
}

.record .resisted b {
  text-decoration: line-through;
}

.record .to_come {
  border: 1px dashed var(--border);
  background: none;
}

h3 {
  margin: 0 0 -0.1rem;
  font: 600 0.8rem / 1.2 var(--font-sans);
}

.reach {
  --swatch-size: 1.75rem;

  display: flex;
  justify-content: space-between;
}

/* There's always room for "lost", so that the card keeps its height from patch to patch. */
.reach li {
  position: relative;
  display: grid;
  grid-template-rows: auto 0.85rem;
  justify-items: center;
}

.reach small {
  color: var(--muted-foreground);
  font-size: 0.68rem;
  line-height: 1.4;
}

/* The cross keeps to a corner, where it neither hides a pattern nor looks like part of one. */
.reach small :global(svg) {
  position: absolute;
  top: -0.25rem;
  right: -0.2rem;
  width: 0.85rem;
  height: 0.85rem;
  padding: 1px;
  border-radius: 50%;
  background: var(--foreground);
  color: var(--night);
  stroke-width: 4;
}

.lost :global(.swatch) {
  opacity: 0.85;
}

.plans {
  color: var(--muted-foreground);
  font-size: 0.8rem;
  line-height: 1.35;
}

.plans b {
  color: var(--foreground);
}

.given-up {
  font-style: italic;
}
