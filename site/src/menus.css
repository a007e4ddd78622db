.title {
  position: absolute;
  inset: 0 auto 0 0;
  display: grid;
  align-content: safe center;
  gap: 20px;
  width: 560px;
  padding: 24px 150px 24px 48px;
  overflow-y: auto;
  scroll-padding-block: 6px;
  background: linear-gradient(90deg, rgb(11 26 38 / 0.92), rgb(11 26 38 / 0.78) 68%, rgb(11 26 38 / 0.3) 88%, transparent);
}

h1 { margin: 0; font-size: 4.6rem; line-height: 0.95 }
h1 i { color: var(--gold); font-size: 0.55em; white-space: nowrap }
.title p { margin: 0; font-size: 1.05rem; line-height: 1.5 }
strong { color: var(--gold) }
.starts { display: flex; flex-wrap: wrap; gap: 4px 8px }
.starts p { width: 100%; color: var(--gold) }
.starts button { flex: 1; height: 48px; font-size: 1.1rem }

.crossings { display: grid; gap: 6px }
.crossings button {
  display: grid;
  grid-template-columns: 1fr auto;
  gap: 0 8px;
  height: auto;
  padding: 9px 14px;
  border: 1px solid rgb(255 255 255 / 0.16);
  background: rgb(255 255 255 / 0.04);
  color: inherit;
  text-align: left;
}
.crossings button[aria-pressed="true"] { border-color: var(--gold); background: rgb(255 194 75 / 0.13) }
.crossings b { font: 1.2rem var(--font-heading) }
.crossings small { color: var(--mist); font-weight: 400 }
.crossings .best { grid-column: span 2; color: var(--gold) }

.controls { display: grid; gap: 7px; padding: 0; color: var(--mist); font-size: 0.9rem; list-style: none }
.controls li { margin: 0 }
.keys { display: grid; grid-template-columns: 66px 1fr; align-items: center }
.keys span { display: flex; gap: 3px }
.keys :global(kbd) { border-color: var(--mist); color: var(--cream) }

dialog { background: #0d1d2a }
dialog h2 { font-size: 1.8rem }
.stakes { margin: 0; color: var(--gold); font-size: 0.9rem }

@media (hover: none) and (pointer: coarse) {
  .keys { display: none }
}

@media (max-width: 700px) {
  .title {
    top: auto;
    width: 100%;
    max-height: 100%;
    padding: 20px 14px;
    background: linear-gradient(0deg, rgb(11 26 38 / 0.94), rgb(11 26 38 / 0.78));
    box-shadow: 0 0 60px 40px rgb(11 26 38 / 0.85);
  }
}

@media (max-width: 700px), (max-height: 730px) {
  .title { gap: 12px }
  h1 { font-size: 2.3rem }
}

@media (max-height: 630px) {
  .title { gap: 5px; padding-block: 6px }
  .title p, .controls { margin: 0; font-size: 0.85rem; line-height: 1.3 }
  .starts button { height: 36px }
  .title .controls { display: flex; flex-wrap: wrap; gap: 1px 14px }
  .title .keys { grid-template-columns: auto auto; gap: 6px }
  .crossings button { padding-block: 4px }
  .stakes { margin-top: 6px; font-size: 0.85rem; line-height: 1.3 }
  :global(dialog):has(.stakes) { padding: 14px }
}

@media (max-height: 400px) {
  .title { gap: 3px; padding-block: 4px }
  h1 { font-size: 1.6rem }
  .crossings { gap: 3px }
  .crossings b { font-size: 1.05rem }
  .crossings button { min-height: 28px; padding-block: 2px }
  .starts button { height: 32px }
}

@media (width > 700px) and (max-height: 630px) {
  .title { padding-inline: 24px 110px }
}

@media (width > 700px) and (max-height: 400px) {
  .title { width: 680px }
}
