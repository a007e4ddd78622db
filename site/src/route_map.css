.route { display: grid; gap: 2px; width: 100%; max-width: 320px; margin: 0; justify-self: center }
svg { display: block; width: 100%; overflow: visible }
.land { fill: #41603f }
.water { fill: #1f5680; fill-rule: evenodd }
text { fill: var(--cream); font-size: 9px; text-anchor: middle; text-transform: capitalize }
svg .roost { fill: var(--gold); stroke: #0d1d2a }
svg .hawk { fill: #e0582a; stroke: #fffaf0; stroke-width: 1.5 }

figcaption { display: flex; gap: 10px; margin: 0; color: var(--mist); font-size: 0.75rem; line-height: 1.2 }
figcaption .hawk::before { content: "● " / ""; color: #e0582a }
figcaption .roost::before { content: "▲ " / ""; color: var(--gold) }
#days-used { margin-left: auto; color: var(--cream) }
