header { position: sticky; top: 0; z-index: 5; display: flex; flex-wrap: wrap; align-items: center; gap: 8px 20px; margin-bottom: -10px; padding: 12px 0; background: var(--night) }
h1 { margin: 0; font: 700 1.8rem/1 var(--font-display); text-transform: uppercase }
h1 span { color: var(--muted-foreground); font-weight: 400 }

.clock { display: flex; align-items: center; gap: 10px; margin: 0 auto 0 0 }
time { font: 700 1.5rem/1 var(--font-display) }
.lamp { padding: 2px 8px; border-radius: 4px; background: var(--raised); font-size: 0.7rem; font-weight: 700; letter-spacing: 0.1em; text-transform: uppercase }
.on-air .lamp { background: #d9243f; color: white; box-shadow: 0 0 16px #d9243f88 }

.controls { display: flex; flex-wrap: wrap; align-items: center; gap: 8px }
.run { min-width: 6.2rem }

@media (max-width: 800px) {
  header { position: static; gap: 8px }
  .controls, header > button { order: 1 }
  h1, time { font-size: 1.1rem }
}
