.review { display: grid; grid-template-columns: minmax(0, 1fr); gap: 18px; padding: clamp(14px, 2vw, 28px); animation: arrive 0.6s }
h2 { margin: 0; font: 700 clamp(2rem, 5vw, 3rem)/1 var(--font-display) }
.stats dd { font: 700 2.2rem/1.1 var(--font-display) }

.assembly { display: grid; grid-template-columns: repeat(auto-fit, minmax(8rem, 1fr)); gap: 10px 16px; margin: 0; padding: 12px 16px; border-radius: 10px; background: var(--raised) }
.assembly dt { margin: 0; color: var(--muted-foreground); font-size: 0.85rem; font-weight: 400 }
.assembly dd { margin: 0; font-weight: 700 }

.results { --row-background: var(--panel) }
.winner { color: var(--party) }

.timeline { position: relative; min-width: 22vw; height: 12px; margin-inline: 6px; background: linear-gradient(var(--line), var(--line)) center / 100% 1px no-repeat }
.span { position: absolute; top: 2px; bottom: 2px; border-radius: 4px; background: var(--party); opacity: 0.7 }
.wrong { background: repeating-linear-gradient(135deg, #ff7189 0 4px, transparent 4px 7px) }
.moment { position: absolute; width: 12px; height: 12px; margin-left: -6px; border: 2px solid white; border-radius: 50%; background: var(--party) }
