@import "stet/look";

@palette { color: #1d3b53; gray: warm }

:root {
  --font-sans: "Iowan Old Style", "Palatino Linotype", Palatino, Georgia, "Liberation Serif", serif;
  --font-heading: var(--font-sans);
  --font-size: 16px;
  --radius: 4px;

  --navy: #1d3b53;
  --gold: #ecc86f;
  --sepia: #3b3024;
  --faded: #6b5c47;
  --vellum: #faf4e2;
  --paper: #f1e6c6;
  --rule: #d6c7a1;
  --red: #b3301f;
  --green: #2c6238;
}

body {
  margin: 0;
  font-variant-numeric: lining-nums tabular-nums;
}

.desk {
  display: grid;
  grid-template-rows: auto minmax(0, 1fr);
  grid-template-columns: minmax(0, 1fr);
  height: 100dvh;
  min-height: 30rem;
  background: var(--vellum);
  color: var(--sepia);
}

/* The look's own buttons, dialogs and tables are made of the same paper as the rest. */
.desk * {
  --background: var(--vellum);
  --card: var(--vellum);
  --popover: var(--vellum);
  --secondary: #e6d8b0;
  --border: var(--rule);
}

.desk > main {
  display: grid;
  grid-template:
    "stretches dispatch panel" auto
    "stretches chart    panel" minmax(0, 1fr)
    "stretches shop     panel" auto
    / 20.5rem minmax(0, 1fr) 21rem;
  padding: 0;
}

.drawers {
  grid-area: drawers;
  display: grid;
  grid-template: auto minmax(0, 1fr) / minmax(0, 1fr);
  border-left: 1px solid var(--rule);
}

.drawers [role="tablist"] { margin: 0; padding: 0; gap: 0; background: var(--paper) }
.drawers [role="tab"] { flex: 1; justify-content: center; margin: 0 }
.drawers [role="tabpanel"] { margin: 0; padding: 0; overflow-y: auto }
.drawers section { border: none }

@media (max-width: 70rem) {
  .desk > main {
    grid-template:
      "dispatch drawers" auto
      "chart    drawers" minmax(0, 1fr)
      / minmax(0, 1fr) 22rem;
  }
}

@media (max-width: 46rem) {
  .desk { min-height: 38rem }

  .desk > main {
    grid-template:
      "dispatch" auto
      "chart" minmax(0, 1fr)
      "drawers" minmax(0, 1.1fr)
      / minmax(0, 1fr);
  }
}

.catching-up {
  position: fixed;
  top: 40%;
  left: 50%;
  translate: -50%;
  padding: 1rem 1.5rem;
  border-radius: var(--radius);
  background: var(--navy);
  color: var(--vellum);
}
