@import "stet/look";

/* This has the page's frame, and what several views share. A view's own styles are beside it. */

@palette { color: #e9b44c; gray: warm }

:root {
  --night: #0c1517;
  --panel: #131f21;
  --raised: #1c2b2d;
  --rule: #2a3c3d;
  --ink: #f1e9d6;
  --faded: #a9b5ac;
  --gold: #f0c068;
  --alarm: #ff9a85;
  --thriving: #a5dd8a;

  --background: var(--night);
  --foreground: var(--ink);
  --card: var(--panel);
  --popover: var(--raised);
  --muted: var(--raised);
  --muted-foreground: var(--faded);
  --border: var(--rule);
  --font-heading: "Iowan Old Style", "Palatino Linotype", Palatino, Georgia, "Liberation Serif", serif;
  --font-size: 14px;
}

main {
  display: grid;
  grid-template-columns: minmax(0, 1.85fr) minmax(0, 1fr);
  gap: 0.75rem 1.25rem;
  align-items: start;
  max-width: 105rem;
  margin-inline: auto;
  padding: 0.75rem 1.25rem 1.5rem;
}

.forest-side,
.calendar-side {
  display: grid;
  grid-template-columns: minmax(0, 1fr);
  gap: 0.75rem;
}

.panel {
  margin: 0;
  padding: 0.75rem 1rem;
  border-radius: 14px;
  background: var(--panel);
}

.panel > header {
  display: flex;
  flex-wrap: wrap;
  gap: 0.25rem 0.75rem;
  align-items: center;
  justify-content: space-between;
}

.panel > header > * {
  margin: 0;
}

.panel h2 {
  font: 500 1.25rem var(--font-heading);
}

.panel p {
  margin: 0.4rem 0 0;
}

.rows {
  margin: 0.3rem 0 0;
  padding: 0;
  list-style: none;
}

.rows > li {
  display: flex;
  gap: 0.6rem;
  align-items: center;
  margin: 0;
  padding: 0.3rem 0;
}

.rows > li + li {
  border-top: 1px solid var(--rule);
}

/* A large font would otherwise push their buttons off a phone. */
.collisions > li,
.waiting > li {
  flex-wrap: wrap;
}

.rows .place {
  flex: 0 0 7rem;
}

.rows .what {
  flex: 1;
}

.lasting { color: var(--thriving) }
.doomed { color: var(--alarm) }
.highlight { color: var(--gold) }

dialog h2 {
  color: var(--gold);
  font: italic 500 1.7rem var(--font-heading);
}

@media (max-width: 1100px) {
  main {
    grid-template-columns: minmax(0, 1fr);
  }

  .calendar-side {
    grid-template-columns: repeat(auto-fit, minmax(min(22rem, 100%), 1fr));
    align-items: start;
  }
}

@media (max-width: 640px) {
  main {
    padding: 0.5rem 0.5rem 4.5rem;
  }

  .toasts {
    --toasts-inset: auto 0.5rem 4.5rem auto;
  }
}
