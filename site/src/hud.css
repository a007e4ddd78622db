.hud { --heights-width: 164px; position: absolute; inset: 16px; pointer-events: none; user-select: none; -webkit-user-select: none }
.hud > * { position: absolute }
button { pointer-events: auto }

.heights { top: 0; left: 0; display: flex; gap: 14px; width: var(--heights-width); padding: 14px }
.heights dl { display: block; white-space: nowrap }
.heights dd + dt { margin-top: 10px }
.heights dd { font-size: 1.05rem; line-height: 1.25 }
#height { font: 2.1rem/1.1 var(--font-heading) }
#climb { color: #d5ecff }
#climb.soaring { color: var(--gold); font-weight: 700 }

.gauge { position: relative; flex: none; width: 8px; border-radius: 4px; background: rgb(255 255 255 / 0.14) }
.level { position: absolute; inset: auto 0 0; border-radius: 4px; background: #9cc7e4 }
.enough .level { background: #8fe3a8 }
.mark { position: absolute; left: -5px; right: -5px; height: 2px; background: var(--cream) }

.corner { top: 0; right: 0; display: flex; gap: 8px }
.corner button { width: 44px; height: 44px; border: 0; border-radius: 50%; background: var(--glass) }

.daylight { top: 52px; right: 0; width: 96px; padding: 8px 9px; line-height: 1.25; white-space: nowrap }
.daylight p { margin: 0; font-size: 0.9rem }
.daylight dl { display: flex; align-items: baseline; justify-content: space-between; gap: 0 }
#light { font-size: 0.85rem }

.coach { bottom: 0; left: 50%; width: max-content; max-width: calc(100% - 520px); margin: 0; padding: 10px 18px; text-align: center; translate: -50% }
.coach.urgent { background: var(--gold); color: #241a08; font-weight: 600 }

.flap { right: 0; bottom: 0; display: grid; gap: 8px; height: auto; padding: 14px 16px; color: inherit; touch-action: none }
.feathers { display: grid; grid-template-columns: repeat(6, auto); gap: 4px; color: var(--gold); font-size: 1.2rem; line-height: 1 }
.feathers span { transition: opacity 0.4s, rotate 0.4s }
.spent { color: var(--mist); opacity: 0.2; rotate: 40deg }

/* There's no room for the advice below the hawk, so it goes between the panels at the top. */
@media (max-width: 820px), (max-height: 600px) {
  .coach { inset: 0 104px auto calc(var(--heights-width) + 8px); width: fit-content; max-width: none; margin-inline: auto; translate: none }
}

@media (max-width: 700px), (max-height: 500px) {
  .hud { --heights-width: 138px; inset: 10px }
  .heights { gap: 11px; padding: 7px 12px; line-height: 1.2 }
  .heights dd { font-size: 0.9rem }
  .heights dd + dt { margin-top: 4px }
  #height { font-size: 1.5rem }
  .daylight { padding-block: 5px }
  .coach { padding: 5px 10px; font-size: 0.85rem; line-height: 1.25 }
  .flap { gap: 2px; padding: 5px 8px; line-height: 1.1 }
  .feathers { gap: 2px; font-size: 0.95rem }
}

/* Nor is there room between those, so it has a row above them. That's two lines high even for one
   line, so that they don't jump. */
@media (max-width: 567px) {
  .hud { display: grid; grid-template: "coach coach" minmax(46px, auto) "heights corner" 1fr / 1fr auto; align-items: start; gap: 6px }
  .coach { position: static; grid-area: coach }
  .heights { position: static; grid-area: heights }
  .corner { position: static; grid-area: corner }
  .daylight { position: relative; grid-area: corner }
}
