section.dawn {
  background: linear-gradient(#ffe2a8, #fff6e3);
  color: #33251a;
  animation: sunrise 0.7s ease-out;
}

.dawn small { color: #82561f; font-weight: 600; letter-spacing: 0.06em; text-transform: uppercase }
.dawn h2 { font-size: 1.45rem; color: inherit }
.dawn ul { display: grid; gap: 0.5rem; margin: 0.2rem 0; padding: 0; list-style: none }
.dawn .award { font-size: 2rem; line-height: 1 }
.dawn .soaked { color: #135f92 }

.dawn li {
  display: grid;
  margin: 0;
  padding-inline-start: 0.6rem;
  border-inline-start: 4px solid;
  line-height: 1.3;
}

.choices { display: flex; flex-wrap: wrap; gap: 0.5rem; justify-content: center }
.choices button { height: 2.75rem }

@keyframes sunrise { from { opacity: 0; translate: 0 0.5rem } }
