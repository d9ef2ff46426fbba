.bench {
  display: flex;
  flex-direction: column;
  gap: 0.6rem;
  outline: none;
}

.next {
  min-height: 3rem;
  font-size: 1.05rem;
}

.extras {
  display: flex;
  gap: 0.15rem;
}

.confirm {
  flex: 1;
}

/* On a phone the advice comes last, so that the stamps are near the cloth. */
@media (width < 44rem) {
  .bench {
    gap: 0.4rem;
  }

  .bench h2 {
    font-size: 1.05rem;
  }

  .advice {
    order: 1;
  }
}
