p {
  width: max-content;
  margin: 0;
  color: var(--muted-foreground);
  font-size: 0.85rem;
  line-height: 1.2;
}

/* The color of the pins' heads. */
b {
  color: #4fd0c0;
}

/* It has to fit beside the menu's buttons, and leave the cloth its room. */
@media (width < 44rem) {
  p {
    font-size: 0.72rem;
    line-height: 1;
  }

  h1:has(+ p) {
    line-height: 1.1;
  }
}
