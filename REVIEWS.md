# Reviews

## 2027-01-09, at 95d3545

**No bug found.**

### What was tried

All of it was on the built page, in headless Chromium. No real phone or other browser was tried, and
nobody listened to the sound.

- **Against a separate model of the rules,** with no difference found. 1,150 random steps, by mouse
  at 1280 px and by touch at 320 px, mixed passing years, carrying, planting, "Previous swarm" with
  yes and no, Undo, Redo and reloads. They compared the save, broods, birds, acorns and plans. In 395
  more forests, the new hybrids, last chances, collisions and chorus honors were compared.
- **"Previous swarm":** held B, Enter and Space, quick presses, Caps Lock, B in the middle of a drag
  and under the help, two windows, and a game with 5,000 moves (0.1 seconds).
- **Saves:** cut short, out of range or unplayable, a broken plan, full or blocked storage, and
  starting over in year 600 and getting that forest back.
- **320 px:** 13 twigs in a grove, 674 of the woods' previews, "Plant a wood", and the dialogs.
- **Three of README.md's limits didn't show.** None of 30 moves was lost when made right after another
  window at Swift was left (the blur was sent by script). A double click didn't answer the question
  that opened under it. Two pieces of news fitted the strip, from 320 to 1280 px.

### For the owner to decide

These look deliberate, or follow a ticket's words, but could hurt a player. The worst is first.

1. **The questions promise more than Undo keeps.** They say that Undo can bring the forest or its
   moves back "until you leave the page". In year 600 of the long game, start a new forest, and then
   press N in a second window. Undo is disabled in both, and the old forest is gone. README.md gives
   this limit, but the player isn't told. Undo also keeps only 1,000 steps, and each "Previous swarm"
   is one: after a new forest and 1,000 rounds of N and B, it no longer reached the old forest.
   Should the questions say so, or the replaced forest be kept?
2. **"Previous swarm" isn't always one press** (rule 16). In year 7, carry the 7s from Alder Hollow to
   Chestnut Dell, go to year 9, and press B. It asks first, and a yes drops that carry. So you can't
   go back for a swarm's second twig and keep the first one's move. Is that what the ticket meant?
3. **"No single carry in the next 19 years makes them" can be untrue,** since rule 12 counts only
   whole twigs and 1,500 eggs. In year 13 of a new forest, Plans says this of the 3s. Carry half of
   the 3s from Alder Hollow to Beech Hill, and the 2s and 5s lay 9,982 of them there in year 26.
   Should it say "No carry of a whole twig"?
4. **The keys do nothing while "Cycle to breed" has the focus,** which "Find a plan" gives it. In
   year 8 of a new forest, press Play, and then "Find a plan". The notebook says "Plans are listed
   when the years stop", but neither P nor B stops them. The buttons are unaffected. Should "Find a
   plan" stop the years?
