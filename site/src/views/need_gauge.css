p { margin: 0 }
.figure { color: var(--party); font: 700 2.9rem/1 var(--font-display) }
.working { margin-top: 6px }
.expectation { color: var(--muted-foreground); font-size: 0.88rem }
.expectation strong { color: var(--foreground) }

.gauge { position: relative; height: 24px; margin: 28px 0 10px; border-radius: 5px; background: var(--raised); font-size: 0.7rem; font-weight: 700; letter-spacing: 0.05em; text-transform: uppercase }
.expected { overflow: hidden; border-radius: 5px 0 0 5px; background: var(--party); color: var(--night); line-height: 24px; text-indent: 8px; transition: width 0.5s }
.needed { position: absolute; top: -18px; bottom: -4px; width: 2px; background: white; transition: left 0.5s }
.needed span { position: absolute; right: 6px; line-height: 1.2 }
