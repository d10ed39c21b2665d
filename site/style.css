@import "stet/look";

@palette { color: #ffc94d; gray: cool }

:root {
  --font-heading: Rockwell, "Roboto Slab", Georgia, "DejaVu Serif", serif;
  --night: #0d1728;
  --panel: #17253c;
  --water: #6fd3f5;
  --safe: #8be8ae;
  --alarm: #ff9a8c;
  background: var(--night);
}

.dark {
  --muted-foreground: #a5b4cc;
  --popover: var(--panel);
}

button:not(.primary, .plain, .ghost) { border-color: transparent; background: #263a5a }
button:not(.primary, .plain):enabled:hover { background: #324c76 }

body { background: radial-gradient(120% 70% at 40% 0%, #1c2f52, var(--night)) no-repeat var(--night) }

/* The beach is as wide as it can be while the rack still fits in the window. */
main {
  display: grid;
  grid-template: "table title" auto "table side" 1fr
    / minmax(0, max(30rem, (100dvh - 9rem) * 900 / 678)) 20rem;
  gap: 0.9rem 1.5rem;
  justify-content: center;
  padding: 1rem;
  background: none;
}

main > header { grid-area: title }
main > header p { margin-top: 0.4rem; color: #c3cfe2 }
main > aside { display: flex; flex-direction: column; grid-area: side; gap: 0.7rem }
.table { grid-area: table }

h1, h2, h3, p { margin: 0 }
h1 { font-size: 2.1rem; line-height: 1.05; color: #fff1d6 }
h1 .vowel { color: var(--water) }
h2 { font-size: 1.1rem }

aside section {
  display: grid;
  gap: 0.5rem;
  padding: 0.8rem 0.9rem;
  border-radius: 12px;
  background: var(--panel);
}

canvas {
  display: block;
  width: 100%;
  height: auto;
  aspect-ratio: 900 / 678;
  border-radius: 14px;
  box-shadow: 0 10px 40px rgb(0 0 0 / 0.45);
  cursor: pointer;
  touch-action: pinch-zoom;
}

canvas:focus-visible { outline: 2px solid rgb(255 255 255 / 0.25); outline-offset: 2px }

.remark { display: grid; place-items: center; min-height: 2.9rem; font-size: 1rem; text-align: center }

.tile {
  display: inline-grid;
  place-items: center;
  place-content: center;
  padding: 0;
  border-radius: 7px;
  background: linear-gradient(#8d6540, #55391f);
  box-shadow: 0 3px 0 #2c1b0b;
  color: #fff4dc;
  font-family: var(--font-heading);
  font-weight: bold;
}

.tile.vowel {
  background:
    radial-gradient(circle at 18% 20%, #d9a21f 3px, transparent 4px),
    radial-gradient(circle at 84% 26%, #d9a21f 2px, transparent 3px),
    radial-gradient(circle at 78% 84%, #d9a21f 3px, transparent 4px),
    #ffd957;
  box-shadow: 0 3px 0 #a87a12;
  color: #1d2a3c;
}

@media (max-height: 47rem) and (min-width: 54.01rem) {
  h1 { font-size: 1.4rem }
  main > aside { gap: 0.45rem }
}

@media (max-width: 54rem) {
  main { grid-template: "title" "table" "side" / minmax(0, 1fr); padding: 0.75rem 0.4rem }
  main > header { text-align: center }
  h1 { font-size: 1.5rem }
  .table { justify-self: center; width: min(100%, max(21rem, (100dvh - 16.5rem) * 900 / 678)) }
  .remark { min-height: 3.5rem; font-size: 0.95rem }
}

/* A short window, such as a phone on its side, has the rack beside the beach and the rest below. */
@media (max-height: 37rem) and (min-width: 35rem) {
  main { grid-template: "table" "title" "side" / minmax(0, 72rem); padding: 0.4rem }
  main > header { text-align: center }
  main > aside { justify-self: center; width: min(100%, 36rem) }

  .table {
    display: grid;
    grid-template: 1fr auto / minmax(0, calc((100dvh - 0.8rem) * 900 / 678)) minmax(15rem, 1fr);
    column-gap: 0.5rem;
    width: 100%;
  }

  .table > canvas { grid-row: span 2 }
}
