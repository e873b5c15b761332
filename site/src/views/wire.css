ol { margin: 0; padding: 0; list-style: none }
li { display: grid; grid-template-columns: 1fr auto; column-gap: 6px; margin: 0; padding: 5px 0; border-top: 1px solid var(--line); font-size: 0.84rem; line-height: 1.25; animation: arrive 0.5s }
em { color: #d0b0ff; font-size: 0.72rem; font-weight: 400 }
span { color: var(--party); text-align: end }
small, time { color: var(--muted-foreground); font-size: 0.74rem }
time { text-align: end }
