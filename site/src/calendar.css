.calendar { display: grid; gap: 0.5rem; width: min(100%, 34rem); margin: 1rem auto 0; padding: 0; text-align: center }

header { display: flex; align-items: center; justify-content: space-between }
header button { width: 2.75rem; height: 2.75rem; touch-action: manipulation }

/* Every month has room for six weeks, so that the arrows stay put as it's turned. */
.weeks { display: grid; grid-template: auto repeat(6, 2.75rem) / repeat(7, minmax(0, 1fr)); gap: 2px }

.day {
  display: grid;
  grid-template-rows: 1.3rem 1rem;
  gap: 0;
  place-content: center;
  place-items: center;
  height: 100%;
  padding: 0;
  border-radius: 8px;
  background: var(--night);
  font-size: 0.75rem;
}

.day b { font-size: 0.95rem }
.day:enabled:hover { background: #1d3a58 }
.day:disabled { opacity: 0.4 }
.day[aria-current="true"] { box-shadow: inset 0 0 0 2px var(--water) }
.begun { color: var(--water) }
