.briefing > p { margin: 0 0 6px; font-size: 0.9rem; line-height: 1.4 }

h2 { outline: none }
.glossary { display: grid; grid-template-columns: auto 1fr; gap: 8px 16px; font-size: 0.92rem }
dt { margin: 0; color: var(--tone); font-weight: 700 }
dd { margin: 0 }

/* A phone needs the room for the race, once the editor has begun. */
@media (max-width: 800px) {
  .under-way { margin-block: -6px; padding: 0; border: 0; background: none }
  .under-way > :is(h2, p) { display: none }
}
