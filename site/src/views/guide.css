.guide {
  display: grid;
  gap: 0.9rem;
  width: 46rem;
  max-width: 100%;
}

h2 {
  margin: 0;
  outline: none;
  text-align: center;
}

ol,
ul {
  display: grid;
  grid-template-columns: repeat(3, 1fr);
  gap: 1rem;
  margin: 0;
  padding: 0;
  list-style: none;
}

li,
figure {
  margin: 0;
}

/* On a laptop the pictures shrink, so that the button doesn't cover the rules. */
canvas {
  display: block;
  width: 100%;
  max-width: max(25dvh, 6.5rem);
  border-radius: 4px;
  box-shadow: 0 0.3rem 0.9rem rgb(0 0 0 / 0.4);
}

h3 {
  margin: 0.55rem 0 0.15rem;
  color: var(--wax);
  font: 600 1.2rem var(--font-heading);
}

p {
  margin: 0;
  font-size: 0.87rem;
  line-height: 1.4;
}

.pins b,
.draft b {
  color: var(--wax);
}

ul li {
  --swatch-size: 2.2rem;

  padding: 0.5rem;
  border-radius: 10px;
  background: var(--well);
  font-size: 0.87rem;
  text-align: center;
}

ul li div {
  display: flex;
  justify-content: center;
  gap: 0.9rem;
  margin-top: 0.3rem;
}

figure {
  display: grid;
  justify-items: center;
}

figcaption {
  margin: 0.15rem 0 0;
  font-size: 0.75rem;
}

button {
  position: sticky;
  bottom: 0;
  box-shadow: 0 0 0 0.75rem var(--popover);
  justify-self: center;
  min-width: 14rem;
  min-height: 2.75rem;
  font-size: 1rem;
}

@media (width < 40rem) {
  ol,
  ul {
    grid-template-columns: 1fr;
    gap: 0.6rem;
  }

  ol li {
    display: grid;
    grid-template-columns: 6.5rem 1fr;
    gap: 0.75rem;
  }

  h3 {
    margin-top: 0;
  }

  ul li {
    --swatch-size: 1.6rem;

    display: flex;
    align-items: center;
    justify-content: space-between;
    gap: 0.5rem;
    text-align: start;
  }

  ul li div {
    gap: 0.5rem;
  }

  button {
    width: 100%;
  }
}
