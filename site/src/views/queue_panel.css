ol { display: grid; gap: 8px; max-height: 720px; margin: 0; padding: 0; overflow: auto; list-style: none }
.quiet { margin: 0; color: var(--muted-foreground); font-size: 0.9rem }
ol:has(li) + .quiet { margin-top: 10px }

.entry { display: grid; justify-content: start; gap: 1px; width: 100%; padding: 9px 12px; border: 1px solid transparent; border-radius: 8px; background: var(--raised); font-size: 0.86rem; line-height: 1.3; text-align: start; outline-offset: -2px; animation: arrive 0.4s }
.entry:hover { border-color: var(--muted-foreground) }
.entry[aria-current="true"] { border-color: var(--tone); background: color-mix(in srgb, var(--tone) 12%, var(--raised)) }
.reason { color: var(--tone) }
.watching { display: flex; align-items: center; gap: 5px }
.reason, .watching { font-size: 0.68rem; font-weight: 700; letter-spacing: 0.08em; text-transform: uppercase }
strong { font: 700 1.3rem/1.2 var(--font-display) }
.lead { color: var(--party) }
/* The gray that tints the map is too dim for words. This has a contrast of 4.8 or more on any card. */
.nobody > .lead { color: var(--muted-foreground) }
.deciding { justify-self: start; margin-top: 3px }
small { color: var(--muted-foreground) }

@media (max-width: 800px) {
  ol { grid-auto-columns: 190px; grid-auto-flow: column }
}
