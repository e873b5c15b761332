@import "stet/look";

/* The controls are plain ink, which leaves color for the parties and for warnings. */
@palette { color: #4d7cff; gray: cool; buttons: ink }

:root {
  --harbor: #52b6ff;
  --upland: #ff9a52;
  --night: #090e19;
  --panel: #111a2b;
  --raised: #1a2640;
  --line: #293752;
  --radius: 8px;
  --font-size: 15px;
  --font-sans: Inter, "Segoe UI", "Helvetica Neue", Arial, system-ui, sans-serif;
  --font-heading: var(--font-sans);
  --font-display: "Avenir Next Condensed", Bahnschrift, "Arial Narrow", "Liberation Sans Narrow", sans-serif-condensed, sans-serif;
}

/* The studio is always dark, so the look's surfaces are given its navy. */
.dark {
  --background: var(--night);
  --card: var(--panel);
  --popover: var(--raised);
  --muted: var(--raised);
  --secondary: #22304f;
  --accent: #2d3d61;
  --border: var(--line);
  --muted-foreground: #a3b0c9;
}

html, body { background: var(--night) }
body { font-variant-numeric: tabular-nums }

.harbor { --party: var(--harbor) }
.upland { --party: var(--upland) }
.nobody { --party: #66779a }

.tone-no_votes, .tone-open, .tone-tied { --tone: #a7b4cf }
.tone-shaky { --tone: #d0b0ff }
.tone-likely { --tone: #eef2fb }
.tone-certain { --tone: #4ee6a0 }
.tone-suspicious { --tone: #ffdb5c }
.tone-weakened { --tone: #ff7189 }

@keyframes arrive { from { opacity: 0; translate: 0 -6px } }
@media (prefers-reduced-motion: reduce) { * { animation: none !important; transition: none !important } }

.studio { display: grid; grid-template-columns: minmax(0, 1fr); gap: 14px; max-width: 1560px; margin: 0 auto; padding: 0 20px 32px }
.floor { display: grid; grid-template-columns: 250px minmax(0, 1fr) 300px; gap: 14px; align-items: start }
.inbox, .sidebar { display: grid; gap: 14px; align-items: start }

.panel { min-width: 0; padding: 16px; border: 1px solid var(--line); border-radius: 12px; background: var(--panel) }
.eyebrow { margin: 0 0 10px; color: var(--muted-foreground); font-size: 0.75rem; font-weight: 700; letter-spacing: 0.09em; text-transform: uppercase }
.deciding { display: inline-block; padding: 0 6px; border-radius: 4px; background: white; color: var(--night); font-size: 0.7rem; font-weight: 700; white-space: nowrap }

/* The empty text after the slash keeps the key out of the button's spoken name. */
@media (min-width: 801px) {
  button[aria-keyshortcuts]::after { content: attr(aria-keyshortcuts) / ""; padding: 1px 5px; border: 1px solid; border-radius: 4px; font-size: 0.68rem; text-transform: uppercase; opacity: 0.6 }
}

@media (max-width: 1200px) {
  .floor { grid-template-columns: 230px minmax(0, 1fr) }
  .sidebar { grid-column: 1 / -1; grid-template-columns: 1fr 1fr }
}

@media (max-width: 800px) {
  .studio { padding-inline: 10px }
  .floor, .inbox, .sidebar { grid-template-columns: minmax(0, 1fr) }
  .panel { padding: 12px }
}
