.help { width: min(46rem, 100vw - 1rem); max-width: none }
.lessons { display: grid; grid-template-columns: repeat(auto-fit, minmax(9rem, 1fr)); gap: 1rem }

figure { margin: 0 }
figcaption { margin-top: 0.4rem; color: inherit; font-size: inherit }
ul { display: grid; gap: 0.3rem; padding-inline-start: 1.1rem }

.chart {
  display: grid;
  grid-template-columns: repeat(5, 1fr);
  overflow: hidden;
  border-radius: 10px;
  background: #ddc697;
  font-size: 1.2rem;
}

.chart > span { display: grid; aspect-ratio: 1; padding: 1px }
.chart .tile { box-shadow: none; line-height: 1 }
.chart .tile.vowel { background: #86dcf7 }
.water { background: #3d9fd6 }

.rock {
  background: linear-gradient(160deg, #a3a09e 45%, #57565a 45%);
  clip-path: polygon(0 60%, 8% 15%, 45% 0, 88% 8%, 100% 50%, 92% 95%, 15% 100%);
}

.keys { display: block; columns: 3; column-gap: 2rem; color: var(--muted-foreground) }

@media (max-width: 40rem) {
  .keys { display: none }
}
