.patch {
  display: grid;
  gap: 0.55rem;
}

header {
  --swatch-size: 2.4rem;

  display: flex;
  align-items: center;
  gap: 0.6rem;
}

ol,
ul,
li {
  margin: 0;
  padding: 0;
  list-style: none;
}

.record {
  display: grid;
  grid-template-columns: repeat(3, 1fr);
  gap: 0.35rem;
  font-size: 0.75rem;
  line-height: 1.25;
  text-align: center;
}

.record li {
  padding: 0.2rem;
  border: 1px solid transparent;
  border-radius: 6px;
  background: var(--well);
  color: var(--muted-foreground);
}

.record b {
  display: block;
}

.record .taken {
  background: rgb(255 240 210 / 0.16);
  color: var(--foreground);
}

.record .resisted b {
  text-decoration: line-through;
}

.record .to_come {
  border: 1px dashed var(--border);
  background: none;
}

.reach {
  --swatch-size: 1.75rem;

  display: flex;
  justify-content: space-between;
}

.reach li {
  display: flex;
  transition: opacity 0.15s, scale 0.15s;
}

.reach .lost {
  opacity: 0.16;
  scale: 0.7;
}

.plans {
  color: var(--muted-foreground);
  font-size: 0.8rem;
  line-height: 1.35;
}

.plans b {
  color: var(--foreground);
}

.given-up {
  font-style: italic;
}
