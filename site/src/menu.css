nav { display: grid; grid-template-columns: 1fr 1fr; gap: 0.2rem 0.4rem; margin-top: auto }
nav button { justify-content: start; height: 2.5rem }
