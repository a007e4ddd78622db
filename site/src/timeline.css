.timeline { position: absolute; inset: auto 16px 16px; display: flex; align-items: center; gap: 16px; padding: 14px 16px }
.timeline > button { flex: none; width: 46px; height: 46px; border-radius: 50% }
.pace { display: grid; gap: 6px; justify-items: center; white-space: nowrap }

.chart { position: relative; flex: 1; height: 72px }
.chart > * { position: absolute; inset: 0; width: 100%; height: 100%; margin: 0; overflow: visible }
.land { fill: rgb(120 170 110 / 0.35) }
.water { fill: rgb(70 150 220 / 0.4) }
.sinking, .soaring { fill: none; stroke-linecap: round; vector-effect: non-scaling-stroke }
.sinking { stroke: #d5ecff; stroke-width: 1.2 }
.soaring { stroke: var(--gold); stroke-width: 3 }

/* The slider lies over the chart, and only its thumb shows. */
input { appearance: none; padding: 0; border: 0; background: none; cursor: ew-resize }
input::-webkit-slider-runnable-track { height: 100%; background: none }
input::-webkit-slider-thumb { appearance: none; width: 3px; height: 100%; margin: 0; border: 0; border-radius: 2px; background: var(--cream) }
input::-moz-range-track { background: none }
input::-moz-range-thumb { width: 3px; height: 100%; border: 0; border-radius: 2px; background: var(--cream) }

.legend { position: absolute; top: 18px; right: 22px; text-align: right; pointer-events: none; text-shadow: 0 1px 6px #0a1638 }
.legend h2 { margin: 0 0 6px; font-size: 1.5rem; font-style: italic }
.legend p { margin: 0; color: var(--mist); font-size: 0.85rem }
.legend span { display: inline-block }
.legend span::before { content: ""; display: inline-block; width: 11px; height: 11px; margin: 0 6px -1px 14px; border-radius: 50% }
.track::before { background: #8ff0ff }
.lift::before { background: #ffa64d }
.mistake::before { border: 1.5px solid #ff7fb0 }

@media (hover: none) and (pointer: coarse) {
  .keys { display: none }
}

@media (max-width: 700px), (max-height: 500px) {
  .timeline { inset: auto 10px 10px; gap: 10px; padding: 8px 10px; font-size: 0.8rem }
  .pace { gap: 2px }
  .chart { height: 50px }
  .legend { top: 10px; right: 12px }
  .legend h2 { font-size: 1.15rem }
}

/* The report is beside the key here. */
@media (width > 567px) and (max-height: 500px) {
  .legend { max-width: calc(100% - 370px) }
}
