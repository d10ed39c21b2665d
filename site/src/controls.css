.hand {
  display: flex;
  flex-wrap: wrap;
  gap: 0.6rem 1rem;
  align-items: center;
}

.rack {
  display: grid;
  flex: 20 1 20rem;
  grid-template-columns: repeat(10, minmax(0, 1fr));
  gap: clamp(3px, 0.5vw, 6px);
}

.rack button {
  width: 100%;
  height: 3.1rem;
  font-size: 1.55rem;
  touch-action: manipulation;
  transition: translate 0.12s, opacity 0.12s;
}

.rack button:enabled:hover { translate: 0 -3px }
.rack button:disabled { opacity: 0.25 }

.actions { display: flex; flex: 1 0 auto; gap: 0.4rem }
.actions button { min-width: 2.75rem; height: 2.75rem; touch-action: manipulation }
.actions .turn { width: 6.4rem }
.actions .primary { flex: 1 }

.watching .rack button:disabled { opacity: 1; cursor: default }
.watching .actions { flex-shrink: 1; flex-wrap: wrap }
.watching .actions button { flex: 1 0 auto }

.tools { display: grid; grid-template-columns: 1fr 1fr; gap: 0.4rem }
.tools button { height: 2.5rem; padding-inline: 0.4rem }
.tools .sleep { grid-column: span 2 }

/* In a short window, style.css puts these beside the beach. */
@media (max-height: 37rem) and (min-width: 35rem) {
  .rack { grid-template-columns: repeat(5, minmax(0, 1fr)); row-gap: 0.5rem }
}
