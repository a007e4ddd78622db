.hud { position: absolute; inset: 16px; pointer-events: none; user-select: none; -webkit-user-select: none }
.hud > * { position: absolute }
button { pointer-events: auto }

.heights { top: 0; left: 0; display: flex; gap: 14px; width: 164px; padding: 14px }
.heights dl { display: block; white-space: nowrap }
.heights dd + dt { margin-top: 10px }
.heights dd { font-size: 1.05rem; line-height: 1.25 }
#height { font: 2.1rem/1.1 var(--font-heading) }
#climb { color: #d5ecff }
#climb.soaring { color: var(--gold); font-weight: 700 }

.gauge { position: relative; flex: none; width: 8px; border-radius: 4px; background: rgb(255 255 255 / 0.14) }
.level { position: absolute; inset: auto 0 0; border-radius: 4px; background: #9cc7e4 }
.enough .level { background: #8fe3a8 }
.mark { position: absolute; left: -5px; right: -5px; height: 2px; background: var(--cream) }

.corner { top: 0; right: 0; display: flex; gap: 8px }
.corner button { width: 44px; height: 44px; border: 0; border-radius: 50%; background: var(--glass) }

.coach { bottom: 0; left: 50%; width: max-content; max-width: calc(100% - 520px); margin: 0; padding: 10px 18px; text-align: center; translate: -50% }
.coach.urgent { background: var(--gold); color: #241a08; font-weight: 600 }

.flap { right: 0; bottom: 0; display: grid; gap: 8px; height: auto; padding: 14px 16px; color: inherit; touch-action: none }
.feathers { display: grid; grid-template-columns: repeat(6, auto); gap: 4px; color: var(--gold); font-size: 1.2rem; line-height: 1 }
.feathers span { transition: opacity 0.4s, rotate 0.4s }
.spent { color: var(--mist); opacity: 0.2; rotate: 40deg }

@media (max-width: 820px) and (min-height: 501px) {
  .coach { bottom: calc(min(40vmin, 240px) + 16px); max-width: 100% }
}

@media (max-height: 500px) {
  .coach { max-width: calc(100% - 360px) }
}

@media (max-width: 700px), (max-height: 500px) {
  .hud { inset: 10px }
  .heights { width: 138px; gap: 11px; padding: 10px 12px }
  .heights dd { font-size: 0.9rem }
  .heights dd + dt { margin-top: 4px }
  #height { font-size: 1.5rem }
  .coach { padding: 7px 12px; font-size: 0.85rem }
  .feathers { font-size: 0.95rem }
}
