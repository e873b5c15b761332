.needs { display: flex; flex-wrap: wrap; justify-content: space-between; gap: 4px 20px; margin: 0; padding: 0; list-style: none }
.needs li { margin: 0; color: var(--party); font: 700 1.25rem/1.2 var(--font-display) }
.eyebrow { margin-bottom: 0 }

.ladder { --row-background: var(--panel) }
.ladder :global(td) { height: auto; padding-block: 5px; line-height: 1.3; white-space: normal }
.ladder :global(tr):has(.deciding) { --row-background: var(--raised) }
.row-link { min-height: 0; margin-inline-end: 4px; padding: 0; color: var(--party); font-weight: 700 }
.standing { margin-inline-end: 2px; color: var(--tone); white-space: nowrap }
small { color: var(--party) }

@media (max-width: 800px) {
  .ladder :global(:is(td, th)) { padding-inline: 4px; font-size: 0.84rem }
  .needs li { font-size: 1.05rem }
  small { display: block }
}
