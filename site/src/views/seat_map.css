.map { position: relative; max-width: 380px; margin: 0 auto; aspect-ratio: 0.866 }
.legend { margin: 10px 0 0; color: var(--muted-foreground); font-size: 0.76rem; text-align: center }

/* A clipped button can't have a border, so its own background is the rim and ::before is the face. */
.hexagon, .hexagon::before { clip-path: polygon(50% 2%, 98% 26%, 98% 74%, 50% 98%, 2% 74%, 2% 26%); transition: background 0.4s }
.hexagon { position: absolute; display: grid; place-content: center; gap: 1px; width: 25%; height: 25%; padding: 0; border-radius: 0; background: color-mix(in srgb, var(--party) 50%, var(--panel)); line-height: 1.15; text-align: center }
.hexagon::before { content: ""; position: absolute; inset: 2px; z-index: -1; background: color-mix(in srgb, var(--party) 16%, var(--panel)) }
.hexagon:is(:hover, :focus-visible, [aria-current="true"]) { background: white }
.hexagon:focus-visible::before { inset: 5px }
.called { background: var(--party); color: var(--night) }
.called::before { background: var(--party) }

strong { font: 700 condensed 0.77rem/1.1 var(--font-display) }
small { color: inherit; font-size: 0.64rem; opacity: 0.85 }
