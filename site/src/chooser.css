.chooser { width: min(62rem, 100vw - 1rem); max-width: none }

ul {
  display: grid;
  grid-template-columns: repeat(auto-fill, minmax(min(13rem, 45%), 1fr));
  gap: 0.6rem;
  margin: 0;
  padding: 0;
  list-style: none;
}

li { display: grid; margin: 0 }

.beach-card {
  display: flex;
  flex-wrap: wrap;
  gap: 0.2rem;
  place-content: start space-between;
  padding: 0.45rem;
  border-radius: 12px;
  background: var(--night);
  text-align: start;
}

.beach-card:hover { background: #1d3a58 }
.beach-card[aria-current="true"] { box-shadow: inset 0 0 0 2px var(--water) }
.beach-card small { width: 100% }

h3 { margin-block: 1rem 0.5rem }
.days { display: flex; flex-wrap: wrap; gap: 0.4rem }
