.tally { display: grid; grid-template-columns: 9rem minmax(0, 1fr) 9rem; align-items: center; gap: 6px 16px; padding-block: 12px 16px }

.total { display: flex; align-items: center; gap: 10px; color: var(--party); font-weight: 700; line-height: 1.25 }
.total.upland { flex-direction: row-reverse; text-align: end }
.total strong { font: 700 3.6rem/1 var(--font-display) }
.total small { display: block; color: var(--muted-foreground); font-weight: 400 }

.chamber > p { margin: 0 0 8px; text-align: center }
.headline { display: inline-flex; align-items: center; gap: 4px; width: auto; max-width: 100%; min-height: 0; padding: 3px 6px 3px 12px; border: 1px solid var(--line); border-radius: 8px; white-space: normal; color: var(--muted-foreground); font: 700 1.05rem/1.2 var(--font-display); letter-spacing: 0.05em; text-align: center; text-transform: uppercase }
.headline:is(:hover, [aria-current="true"]) { border-color: var(--muted-foreground); background: var(--raised) }
.won { color: var(--party); text-shadow: 0 0 18px var(--party); animation: arrive 0.8s }
.in-doubt { text-shadow: none }
.headline strong { color: var(--tone); white-space: nowrap }

/* The middle seat is the one that makes a majority, so a notch points at it. */
.seats { position: relative; display: grid; grid-auto-columns: minmax(0, 1fr); grid-auto-flow: column; gap: 4px }
.seats::after { content: ""; position: absolute; top: 100%; left: calc(50% - 6px); border: solid transparent; border-width: 3px 6px 7px; border-bottom-color: white }
.seat { display: grid; place-content: center; height: 30px; min-height: 0; padding: 0; border-radius: 4px; background: var(--raised) }
button.seat { background: repeating-linear-gradient(135deg, var(--party) 0 5px, color-mix(in srgb, var(--party) 62%, var(--panel)) 5px 10px); color: var(--night); animation: flip 0.6s }
button.certain { background: var(--party) }
button.weakened { box-shadow: 0 0 0 2px var(--panel), 0 0 0 4px #ff7189; opacity: 0.8 }
button.wrong { border: 2px solid var(--party); background: var(--night); color: white; opacity: 1 }

@keyframes flip { from { scale: 1 0; filter: brightness(2) } }

@media (max-width: 800px) {
  .tally { grid-template-columns: 1fr 1fr }
  .chamber { grid-area: 2 / 1 / auto / -1 }
  .total strong { font-size: 2.4rem }
  .headline { min-height: 36px; padding-inline: 8px 2px; font-size: 0.78rem; letter-spacing: 0 }
  .seats { gap: 2px }
}
