.caption {
  position: relative;
  display: flex;
  align-items: center;
  justify-content: center;
  gap: 0.75rem;
  min-height: 2.75rem;
}

p {
  margin: 0;
  color: var(--muted-foreground);
  font-size: 0.85rem;
  line-height: 1.25;
  text-align: center;
}

button {
  flex: none;
}

@media (width < 44rem) {
  .caption {
    min-height: 2.1rem;
  }

  :global(.drafting) .caption {
    flex-direction: column;
    gap: 0.2rem;
  }

  p {
    font-size: 0.75rem;
  }
}
