/* Only the choices scroll, so that the footer is always in sight. */
:global(dialog[open]):has(> form) {
  display: flex;
  padding: 0;
}

form {
  display: flex;
  flex-direction: column;
  width: 38rem;
  max-width: 100%;
  gap: 0;
}

.choices {
  display: grid;
  gap: 0.7rem;
  padding: 1rem 1.5rem 0.7rem;
  overflow-y: auto;
}

footer {
  align-items: center;
  margin: 0;
  padding: 0.75rem 1.5rem;
}

footer p {
  flex: 1 1 14rem;
}

h2,
p {
  margin: 0;
}

.pair {
  display: grid;
  grid-template-columns: repeat(auto-fit, minmax(14.5rem, 1fr));
  gap: 0.7rem 1rem;
}

fieldset {
  display: grid;
  grid-template-columns: repeat(auto-fit, minmax(6.6rem, 1fr));
  gap: 0.4rem;
  margin: 0;
  padding: 0;
  border: 0;
}

fieldset.designs {
  grid-template-columns: repeat(5, minmax(0, 1fr));
}

legend {
  margin-bottom: 0.3rem;
  padding: 0;
}

.choice {
  position: relative;
  display: grid;
  grid-template-columns: 1fr;
  place-content: center;
  justify-items: center;
  gap: 0.25rem;
  margin: 0;
  padding: 0.55rem 0.4rem;
  border-radius: 10px;
  background: var(--well);
  text-align: center;
}

.choice > * {
  grid-column: 1;
}

.choice:has(:checked) {
  box-shadow: inset 0 0 0 2px var(--wax);
}

.choice:has(:focus-visible) {
  outline: 2px solid var(--foreground);
}

/* The radio button covers its card unseen, so the whole card takes the click. */
.choice input {
  position: absolute;
  inset: 0;
  width: 100%;
  height: 100%;
  margin: 0;
  opacity: 0;
  cursor: pointer;
}

.targets {
  --swatch-size: 2rem;

  display: flex;
  gap: 0.3rem;
}

svg {
  width: 100%;
  max-width: 4.5rem;
  border-radius: 4px;
  background: #f3ead4;
  fill: #b47a34;
}

@media (width < 34rem) {
  .designs .choice {
    padding-inline: 0.25rem;
    font-size: 0.72rem;
  }

  .designs small {
    display: none;
  }
}
