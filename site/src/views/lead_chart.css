svg { display: block; width: 100%; max-width: 480px }
p { margin: 2px 0 0; color: var(--muted-foreground); font-size: 0.8rem }
.eyebrow { margin-bottom: 4px }

.band { fill: #8fa6d630; stroke: #8fa6d677 }
.grid { stroke: #ffffff14 }
.tie { stroke: #ffffff55 }
.lead { fill: none; stroke: white; stroke-width: 2; stroke-linejoin: round }
.call { stroke: white; stroke-dasharray: 2 3 }
circle { fill: var(--party); stroke: white; stroke-width: 1.5 }

text { fill: var(--muted-foreground); font-size: 11.5px; text-anchor: end }
.hour { text-anchor: middle }
.side { fill: var(--party); font-weight: 700 }
.call-label { fill: white }
