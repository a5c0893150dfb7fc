@import "stet/look";

@palette { color: #e9b44c; gray: warm }

:root {
  --night: #0c1517;
  --panel: #131f21;
  --raised: #1c2b2d;
  --rule: #2a3c3d;
  --ink: #f1e9d6;
  --faded: #a9b5ac;
  --gold: #f0c068;
  --alarm: #ff9a85;
  --thriving: #a5dd8a;

  --background: var(--night);
  --foreground: var(--ink);
  --card: var(--panel);
  --popover: var(--raised);
  --muted: var(--raised);
  --muted-foreground: var(--faded);
  --border: var(--rule);
  --font-heading: "Iowan Old Style", "Palatino Linotype", Palatino, Georgia, "Liberation Serif", serif;
  --font-size: 14px;
}

main {
  display: grid;
  grid-template-columns: minmax(0, 1.85fr) minmax(0, 1fr);
  gap: 0.75rem 1.25rem;
  align-items: start;
  max-width: 105rem;
  margin-inline: auto;
  padding: 0.75rem 1.25rem 1.5rem;
}

.forest-side,
.calendar-side {
  display: grid;
  grid-template-columns: minmax(0, 1fr);
  gap: 0.75rem;
}

.panel {
  margin: 0;
  padding: 0.75rem 1rem;
  border-radius: 14px;
  background: var(--panel);
}

.panel > header {
  display: flex;
  flex-wrap: wrap;
  gap: 0.25rem 0.75rem;
  align-items: center;
  justify-content: space-between;
}

.panel > header > * {
  margin: 0;
}

.panel h2 {
  font: 500 1.25rem var(--font-heading);
}

.panel p {
  margin: 0.4rem 0 0;
}

.rows {
  margin: 0.3rem 0 0;
  padding: 0;
  list-style: none;
}

.rows > li {
  display: flex;
  gap: 0.6rem;
  align-items: center;
  margin: 0;
  padding: 0.3rem 0;
}

.rows > li + li {
  border-top: 1px solid var(--rule);
}

/* A large font would otherwise push their buttons off a phone. */
.collisions > li,
.waiting > li {
  flex-wrap: wrap;
}

.rows .place {
  flex: 0 0 7rem;
}

.rows .what {
  flex: 1;
}

/* Its height doesn't follow its words, so that the valley stays still under a drag. */
.guide {
  display: flex;
  gap: 0.75rem;
  align-items: safe center;
  height: 4.6rem;
  padding: 0 1rem;
  overflow-y: auto;
  border-radius: 14px;
  background: var(--panel);
}

.guide.urgent {
  box-shadow: inset 0 0 0 1px rgb(240 192 104 / 0.55);
}

.guide > *,
.guide p {
  max-width: none;
  margin: 0;
  line-height: 1.35;
}

.guide > :first-child {
  flex: 1;
}

/* A button follows the last of its words, since the strip has no room for a row of them. */
.errand p {
  display: inline;
}

.errand button {
  min-height: 1.5rem;
  height: auto;
  padding-block: 0;
}

.lasting { color: var(--thriving) }
.doomed { color: var(--alarm) }
.highlight { color: var(--gold) }

.notebook {
  min-height: 12rem;
  padding-top: 0.25rem;
}

.notebook [role="tab"] {
  font: 500 1.15rem var(--font-heading);
}

.notebook [role="tabpanel"] {
  margin: 0;
  padding: 0.35rem 0 0;
}

.toolbar {
  display: flex;
  flex-wrap: wrap;
  gap: 0.15rem;
}

dialog h2 {
  color: var(--gold);
  font: italic 500 1.7rem var(--font-heading);
}

.ending {
  text-align: center;
}

.ending .heirs {
  margin-block: 0.6rem 0;
  zoom: 1.7;
}

.ending .stats {
  grid-template-columns: repeat(3, 1fr);
}

.ending footer {
  justify-content: center;
}

@media (max-width: 1100px) {
  main {
    grid-template-columns: minmax(0, 1fr);
  }

  .calendar-side {
    grid-template-columns: repeat(auto-fit, minmax(min(22rem, 100%), 1fr));
    align-items: start;
  }
}

@media (max-width: 860px) {
  .guide {
    height: 6rem;
  }
}

@media (max-width: 640px) {
  main {
    padding: 0.5rem 0.5rem 4.5rem;
  }

  /* The valley is taller than a phone, so the guide stays in view above it. */
  .guide {
    position: sticky;
    z-index: 6;
    top: 0.25rem;
    flex-wrap: wrap;
    gap: 0.3rem 0.5rem;
    align-content: safe center;
    height: 7rem;
    padding: 0.4rem 0.7rem;
    font-size: 0.93rem;
  }

  .guide > :first-child {
    flex-basis: 100%;
  }

  /* It's scrolled clear of the strip and the controls. */
  .notebook {
    scroll-margin-block: 8.75rem 4rem;
  }

  .toasts {
    --toasts-inset: auto 0.5rem 4.5rem auto;
  }
}

@media (max-width: 480px) {
  .guide {
    height: 8.25rem;
    font-size: 0.88rem;
  }

  .notebook [role="tablist"] {
    gap: 0;
    justify-content: space-between;
  }

  .notebook [role="tab"] {
    font-size: clamp(0.88rem, 4.3vw, 1.15rem);
  }
}

.ledger th,
.ledger td {
  height: auto;
  padding: 0.3rem 0.5rem;
  background: var(--panel);
}
