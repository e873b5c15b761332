.prompt { display: flex; flex-wrap: wrap; align-items: center; gap: 10px 18px; min-height: 104px; padding: 10px 16px; border: 1px solid color-mix(in srgb, var(--tone) 45%, transparent); border-radius: 10px; background: color-mix(in srgb, var(--tone) 7%, transparent) }
.prompt > :first-child { flex: 1 1 280px }
h3 { margin: 0 0 2px; color: var(--tone); font-size: 1.1rem }
p { margin: 0; font-size: 0.9rem; line-height: 1.35 }
.doubt { margin-top: 4px; color: var(--tone) }
.caveat { color: var(--muted-foreground) }

.choices { display: flex; flex-wrap: wrap; gap: 8px; transition: opacity 0.15s }
.settling { opacity: 0.4 }
button { min-height: 46px; padding-inline: 14px; font-weight: 700 }
.urged { border-color: transparent; background: var(--tone); color: var(--night) }
.urged.call { background: var(--party) }
.urged:hover { filter: brightness(1.12) }
