.race { display: grid; grid-template-columns: minmax(0, 1fr); gap: 16px; padding: 18px 20px; outline: none; scroll-margin-top: 70px }
header { display: flex; flex-wrap: wrap; align-items: center; gap: 6px 14px }
h2 { margin: 0; font: 700 2.2rem/1 var(--font-display) }
.outlook { display: inline-flex; align-items: center; gap: 5px; padding: 3px 11px; border: 1px dashed; border-radius: 99px; color: var(--tone); font-size: 0.76rem; font-weight: 700; letter-spacing: 0.07em; text-transform: uppercase }
.outlook.tone-certain { border: 1px solid var(--tone); background: var(--tone); color: var(--night) }
.watch { margin-inline-start: auto }

.candidates { display: grid; gap: 8px }
.candidate { display: grid; grid-template-columns: 1fr auto 4.2rem; align-items: baseline; gap: 3px 10px }
.name { display: flex; flex-wrap: wrap; align-items: center; gap: 0 8px; font-size: 1.08rem }
.name small { color: var(--party) }
.tick { display: inline-flex; align-items: center; gap: 3px; padding: 0 7px; border-radius: 4px; background: var(--party); color: var(--night); font-size: 0.75rem; font-weight: 700 }
.share { color: var(--party); font: 700 1.45rem/1 var(--font-display); text-align: end }
.bar { grid-column: 1 / -1; height: 7px; border-radius: 4px; background: var(--raised) }
.bar div { height: 100%; border-radius: 4px; background: var(--party); transition: width 0.5s }

.evidence { display: grid; grid-template-columns: repeat(auto-fit, minmax(min(290px, 100%), 1fr)); gap: 16px 28px }

@media (max-width: 800px) {
  .race { padding: 14px 12px }

  /* The button keeps its place beside the name, whatever it reads, and the outlook goes below. */
  header:has(.watch) { display: grid; grid-template-columns: 1fr auto; justify-items: start }
  .watch { grid-area: 1 / 2 / 3; min-height: 44px; white-space: normal }
  .watch :global(svg) { display: none }
}
