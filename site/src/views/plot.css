/* From the top, it has its labels, the sky, its twigs and the soil. */
.plot {
  position: relative;
  display: flex;
  flex-direction: column;
  container-type: size;
}

/* The soil gives way to twigs that have reached the labels, and those only once it's all gone. */
.plot::after {
  content: "";
  /* In paint/stage.stet, the soil is from `ground` (330) to `height` (560), which is 41% of the
     picture. The twigs begin just above that, so change this whenever those change. */
  flex: 0 10000 42%;
}

.plot + .plot {
  border-left: 1px solid rgb(255 240 210 / 0.07);
}

.heading {
  position: static;
  flex: 0 1 auto;
  min-height: 0;
  margin-bottom: auto;
  justify-content: start;
  border-radius: 0;
  display: flex;
  flex-direction: column;
  gap: 0.1rem;
  align-items: center;
  padding: 0.55rem 0 0;
  text-align: center;
  text-shadow: 0 1px 3px rgb(0 0 0 / 0.6);
  outline: none;
}

/* It covers the whole grove, so that a press anywhere opens the grove's notes. */
.heading::before {
  content: "";
  position: absolute;
  inset: 0;
}

.heading:hover::before {
  background: rgb(255 240 210 / 0.04);
}

.heading[aria-pressed="true"]::before {
  background: linear-gradient(transparent 70%, rgb(240 192 104 / 0.12));
  box-shadow: inset 0 -3px var(--gold);
}

.heading[aria-pressed="true"] .name {
  color: var(--gold);
}

.heading:focus-visible::before {
  outline: 2px solid var(--ring);
  outline-offset: -3px;
}

.falling {
  color: var(--alarm);
  font-size: 0.85rem;
}

.name {
  font: 600 1.02rem var(--font-heading);
}

.birds {
  display: flex;
  gap: 0.25rem;
  align-items: center;
  color: #cfd9d6;
  font-size: 0.85rem;
}

/* The twigs pile up from just above the ground. */
.twigs {
  position: relative;
  display: flex;
  flex: none;
  flex-wrap: wrap-reverse;
  gap: min(0.3rem, 5cqw);
  justify-content: center;
  pointer-events: none;
}

.plant {
  margin: 0 0.3rem 1.6rem;
  padding: 0.2rem 0.5rem;
  border-radius: 1rem;
  background: rgb(12 21 23 / 0.75);
  font-size: 0.85rem;
  text-align: center;
  pointer-events: auto;
}

/* In a narrow grove its words take two lines. */
button.plant {
  flex-shrink: 1;
  margin-inline: 0.2rem;
  height: auto;
  white-space: normal;
}

button.plant:hover {
  background: var(--night);
  color: var(--gold);
}

.landing {
  position: absolute;
  z-index: 3;
  inset: 4px;
  display: flex;
  align-items: flex-end;
  width: auto;
  padding: 0.25rem;
  border: 1.5px dashed rgb(255 240 200 / 0.55);
  border-radius: 11px;
}

.landing:hover {
  border-style: solid;
  background: rgb(255 240 200 / 0.1);
}

/* In a larger font it would spill into the wood above, and take the twigs that were meant for that. */
.prospect {
  display: grid;
  flex: 1;
  gap: 0.2rem;
  padding: 0.53em;
  border-radius: 8px;
  background: rgb(12 21 23 / 0.9);
  /* In the narrowest grove, of about 97px, 14.5cqw is just over 0.85rem of the usual 16px font. */
  font-size: min(0.85rem, 14.5cqw);
  line-height: 1.25;
  text-align: center;
  white-space: normal;
}

.meeting {
  color: var(--gold);
}

.harm {
  color: var(--faded);
}

@media (640px < width < 760px) {
  .name {
    font-size: 0.88rem;
  }
}
