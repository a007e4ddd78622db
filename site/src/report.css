.report {
  position: absolute;
  top: 16px;
  left: 16px;
  display: flex;
  flex-direction: column;
  gap: 10px;
  width: 340px;
  max-height: calc(100% - 170px);
  padding: 18px;
  overflow-y: auto;
  outline: none;
}

.report > * { margin: 0 }
h1 { font-size: 2.1rem; line-height: 1 }
footer { display: grid; grid-template-columns: 1fr 1fr; gap: 6px }
footer .primary { grid-column: span 2 }

dl { display: flex; justify-content: space-between }
dl div { display: block }
dd { font: 1.45rem var(--font-heading) }

ol { min-height: 36px; padding: 4px 0; overflow-y: auto; border-top: 1px solid rgb(255 255 255 / 0.14); list-style: none }
ol:not(:has(li)) { display: none }
li { margin: 0 }
li button { display: grid; grid-template-columns: 38px 1fr; align-items: baseline; gap: 4px; width: 100%; padding: 5px 2px; font-size: 0.82rem; text-align: left }
li button:hover { background: rgb(255 255 255 / 0.1) }
time { color: var(--mist) }
.climb { color: var(--gold) }

/* A migration's report has more to say, so all of it scrolls but the heading and the buttons. */
.story { display: grid; gap: inherit; min-height: 0; overflow-y: auto }
.story > * { margin: 0 }
.story ol { min-height: auto; overflow-y: visible }
#outlook { font-size: 0.85rem; line-height: 1.3 }
.days { display: grid; gap: 5px; padding-top: 8px; font-size: 0.82rem; line-height: 1.3 }
.days b { color: var(--gold) }
.days .lost b { color: var(--mist) }
.days p { margin: 0 }
.migration footer { display: flex }
.migration footer button { flex: auto; padding-inline: 6px }

@media (max-width: 567px), (max-width: 700px) and (min-height: 501px) {
  .report { inset: auto 10px 88px; width: auto; max-height: max(38%, 222px) }
}

@media (width > 567px) and (max-height: 500px) {
  .report { top: 10px; left: 10px; max-height: calc(100% - 98px) }
}

@media (max-width: 700px), (max-height: 500px) {
  .report { gap: 6px; padding: 12px }
  h1 { font-size: 1.5rem }
  dd { font-size: 1.1rem }
  footer { display: flex }
  footer button { flex: auto; padding-inline: 6px; font-size: 0.8rem }
  .migration { gap: 4px; padding-block: 7px; line-height: 1.2 }
  .migration h1 { font-size: 1.3rem }
  #outlook { font-size: 0.8rem; line-height: 1.2 }
  #outlook:has(~ .days) { display: none }

  /* The warning about the light needs this line. */
  .eyebrow.crowded { display: none }
}
