.tides { display: grid; grid-template-columns: repeat(4, 1fr); gap: 0.35rem }

.tides button {
  display: grid;
  gap: 0.3rem;
  justify-content: center;
  justify-items: center;
  padding: 0.45rem 0 0.6rem;
  border-radius: 8px;
  background: var(--night);
  font-weight: 600;
}

.tides button:enabled:hover { background: #1d3a58 }
.tides button[aria-pressed="true"]:enabled { background: #17618c; box-shadow: inset 0 0 0 1.5px var(--water) }
.tides button:disabled { opacity: 0.45 }

.pips { display: flex; gap: 4px }
.pips i { width: 9px; height: 9px; border-radius: 3px; background: rgb(255 255 255 / 0.22) }
.pips i.laid { background: #ffd957 }

.campers { display: grid; gap: 0.35rem; margin: 0; padding: 0; list-style: none }
.campers li { display: flex; gap: 0.5rem; align-items: center; margin: 0 }
.fate { margin-inline-start: auto; color: var(--alarm) }
.fate.safe { color: var(--safe) }
.fate.soaked { color: var(--water) }

.stars { color: #e8a013; letter-spacing: 0.05em }
