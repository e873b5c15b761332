.returns { --row-background: var(--panel) }
.returns :global(td) { padding-block: 4px }

.batch { display: grid; grid-template-columns: minmax(6.6rem, max-content) auto; justify-content: start; align-items: center; column-gap: 4px; line-height: 1.3; text-align: start; white-space: nowrap }
.batch small { grid-column: 1; color: var(--muted-foreground); font-size: 0.74rem }
.batch button { grid-area: 1 / 2 / span 2; opacity: 0.45 }
.batch:is(:hover, :focus-within, .aside) button { opacity: 1 }
.batch :is(.harbor, .upland) { color: var(--party) }
.figures { font-weight: 700 }
.pending { color: var(--muted-foreground); font-style: italic }
.suspicious small { color: #ffdb5c; font-weight: 700 }
.aside .figures { text-decoration: line-through; opacity: 0.6 }
