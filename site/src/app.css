main {
  display: grid;
  grid-template-columns: minmax(0, 1fr);
  gap: 1rem;
  max-width: 90rem;
  margin-inline: auto;
  padding: 1.25rem clamp(0.5rem, 1.5vw, 2rem) 3rem;
  outline: none;
}

header { display: flex; flex-wrap: wrap; gap: 0.75rem; align-items: center; justify-content: space-between }
h1 { font-size: clamp(1.5rem, 4vw, 1.9rem) }

.with-side { display: grid; grid-template-columns: minmax(0, 1fr); gap: 1rem }

@media screen and (min-width: 68rem) {
  .with-side { grid-template-columns: minmax(0, 1fr) 21.5rem }

  /* The findings are as tall as the triangle beside them, and scroll if there are many. */
  .findings { display: grid; grid-template-rows: minmax(0, 1fr); min-height: 20rem; contain: size }
}
