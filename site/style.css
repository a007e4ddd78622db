@import "stet/look";

@palette { color: #ffc24b; gray: cool }

:root {
  --font-heading: "Iowan Old Style", "Palatino Linotype", Palatino, Georgia, "Liberation Serif", serif;
  --gold: #ffc24b;
  --cream: #fdf6e6;
  --mist: #c3d3da;
  --glass: rgb(13 29 42 / 0.78);
}

main {
  position: fixed;
  inset: 0;
  overflow: hidden;
  color: var(--cream);
  font-variant-numeric: tabular-nums;
}

#sky {
  position: absolute;
  inset: 0;
  width: 100%;
  height: 100%;
  touch-action: none;
}

#sky:focus-visible { outline: 3px solid var(--gold); outline-offset: -3px }

h1, h2 { font-family: var(--font-heading); font-weight: 400 }

.glass {
  background: var(--glass);
  border: 1px solid rgb(255 255 255 / 0.12);
  border-radius: 14px;
}

dt, .eyebrow {
  color: var(--mist);
  font-size: 0.68rem;
  font-weight: 400;
  letter-spacing: 0.09em;
  text-transform: uppercase;
}

dl, dd { margin: 0 }
