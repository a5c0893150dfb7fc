@import "stet/look";

@palette { color: #e9b44c; gray: warm }

:root {
  --night: #0c1517;
  --panel: #131f21;
  --raised: #1c2b2d;
  --rule: #2a3c3d;
  --ink: #f1e9d6;
  --faded: #a9b5ac;
  --gold: #f0c068;
  --alarm: #ff9a85;
  --thriving: #a5dd8a;

  --background: var(--night);
  --foreground: var(--ink);
  --card: var(--panel);
  --popover: var(--raised);
  --muted: var(--raised);
  --muted-foreground: var(--faded);
  --border: var(--rule);
  --font-heading: "Iowan Old Style", "Palatino Linotype", Palatino, Georgia, "Liberation Serif", serif;
  --font-size: 14px;
}

main {
  display: grid;
  grid-template-columns: minmax(0, 1.85fr) minmax(0, 1fr);
  gap: 0.75rem 1.25rem;
  align-items: start;
  max-width: 105rem;
  margin-inline: auto;
  padding: 0.75rem 1.25rem 1.5rem;
}

.masthead {
  display: flex;
  grid-column: 1 / -1;
  gap: 1rem;
  align-items: center;
}

.forest-side {
  display: grid;
  grid-template-columns: minmax(0, 1fr);
  gap: 0.75rem;
}

/* Its height doesn't follow its words, so that the valley stays still under a drag. */
.guide {
  display: flex;
  gap: 0.75rem;
  align-items: center;
  height: 4.6rem;
  padding: 0 1rem;
  border-radius: 14px;
  background: var(--panel);
}

.guide > * {
  margin: 0;
}

.guide > :first-child {
  flex: 1;
  max-width: none;
}

.lasting { color: var(--thriving) }
.doomed { color: var(--alarm) }
.meeting { color: var(--gold) }
