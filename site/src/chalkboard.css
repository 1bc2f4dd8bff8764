.chalkboard {
  width: min(52rem, 94vw);
  max-width: none;
  border: 0.5rem solid #8a5a3c;
  background: #21403c;
  color: var(--chalk);
}

/* Only the writing scrolls, so the button below it is always in view. */
.chalkboard[open] {
  display: flex;
  flex-direction: column;
  gap: 0.75rem;
  padding-block: min(1.25rem, 3vh);
}

.writing {
  min-height: 0;
  margin: 0;
  overflow-y: auto;
  scrollbar-color: #c9ddd5 transparent;

  /* Chalk dust along the foot shows that there's more, until the writing's end covers it. */
  background:
    linear-gradient(#21403c, #21403c) bottom / 100% 1rem no-repeat local,
    linear-gradient(transparent, rgb(201 221 213 / 0.35)) bottom / 100% 0.8rem no-repeat;
}

button {
  flex: none;
  align-self: start;
  margin: 0;
}

h2 {
  margin: 0;
  outline: none;
  font: italic 700 1.6rem Georgia, "Times New Roman", serif;
}

p { margin: 0.5rem 0 0 }

p,
small { color: #c9ddd5 }

ul {
  display: grid;
  grid-template-columns: repeat(auto-fit, minmax(min(20rem, 100%), 1fr));
  gap: 0.6rem;
  margin: 0.8rem 0;
  padding: 0;
  list-style: none;
}

li {
  display: flex;
  gap: 0.75rem;
  align-items: center;
  margin: 0;
}

li :global(svg) {
  flex: none;
  width: 1.4rem;
  height: 1.4rem;
}

small { display: block }
.done { color: #ffd36b }
