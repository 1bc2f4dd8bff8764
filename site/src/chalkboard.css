.chalkboard {
  width: min(30rem, 94vw);
  border: 0.5rem solid #8a5a3c;
  background: #21403c;
  color: var(--chalk);
}

h2 {
  margin: 0 0 1rem;
  outline: none;
  font: italic 700 1.6rem Georgia, "Times New Roman", serif;
}

p,
small { color: #c9ddd5 }

ul {
  display: grid;
  gap: 0.6rem;
  margin: 1rem 0;
  padding: 0;
  list-style: none;
}

li {
  display: flex;
  gap: 0.75rem;
  align-items: center;
  margin: 0;
}

li :global(svg) {
  flex: none;
  width: 1.4rem;
  height: 1.4rem;
}

small { display: block }
.done { color: #ffd36b }
p + p { margin-top: 0.5rem }
.best-points { margin-bottom: 1rem }
