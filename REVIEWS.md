# Reviews

## 2027-01-09, at 95d3545

**No bug found.**

### What was tried

All of it was on the built page, in headless Chromium. No real phone or other browser was tried, and
nobody listened to the sound.

- **Against a separate model of the rules,** with no difference found. 1,150 random steps, by mouse
  at 1280 px and by touch at 320 px, mixed passing years, carrying, planting, "Previous swarm" with
  yes and no, Undo, Redo and reloads. They compared the save, broods, birds, acorns and plans. In 395
  more forests, the new hybrids, last chances, collisions and chorus honors were compared.
- **"Previous swarm":** held B, Enter and Space, quick presses, Caps Lock, B in the middle of a drag
  and under the help, two windows, and a game with 5,000 moves (0.1 seconds).
- **Saves:** cut short, out of range or unplayable, a broken plan, full or blocked storage, and
  starting over in year 600 and getting that forest back.
- **320 px:** 13 twigs in a grove, 674 of the woods' previews, "Plant a wood", and the dialogs.
- **Three of README.md's limits didn't show.** None of 30 moves was lost when made right after another
  window at Swift was left (the blur was sent by script). A double click didn't answer the question
  that opened under it. Two pieces of news fitted the strip, from 320 to 1280 px.

### For the owner to decide

These look deliberate, or follow a ticket's words, but could hurt a player. The worst is first.

1. **The questions promise more than Undo keeps.** They say that Undo can bring the forest or its
   moves back "until you leave the page". In year 600 of the long game, start a new forest, and then
   press N in a second window. Undo is disabled in both, and the old forest is gone. README.md gives
   this limit, but the player isn't told. Undo also keeps only 1,000 steps, and each "Previous swarm"
   is one: after a new forest and 1,000 rounds of N and B, it no longer reached the old forest.
   Should the questions say so, or the replaced forest be kept?
2. **"Previous swarm" isn't always one press** (rule 16). In year 7, carry the 7s from Alder Hollow to
   Chestnut Dell, go to year 9, and press B. It asks first, and a yes drops that carry. So you can't
   go back for a swarm's second twig and keep the first one's move. Is that what the ticket meant?
3. **"No single carry in the next 19 years makes them" can be untrue,** since rule 12 counts only
   whole twigs and 1,500 eggs. In year 13 of a new forest, Plans says this of the 3s. Carry half of
   the 3s from Alder Hollow to Beech Hill, and the 2s and 5s lay 9,982 of them there in year 26.
   Should it say "No carry of a whole twig"?
4. **The keys do nothing while "Cycle to breed" has the focus,** which "Find a plan" gives it. In
   year 8 of a new forest, press Play, and then "Find a plan". The notebook says "Plans are listed
   when the years stop", but neither P nor B stops them. The buttons are unaffected. Should "Find a
   plan" stop the years?

## 2027-01-09, a second review, at 445b3a3

**Three bugs found.** None of them loses a move or changes the forest.

### Bugs, worst first

1. **Plans gives the wrong year and wood for a living cycle's next eggs.**
   - **Input:** in a new forest, press Play, and in year 7 carry all the 7s from Alder Hollow to
     Chestnut Dell. Open Plans, which shows the 7s.
   - **Right answer:** their next eggs are 36,000 in Chestnut Dell in year 14, as playing on shows.
     The plans' ticket asked for a coming collision to be told of "in the strip's words". But the
     strip only uses them of a cycle that won't lay sooner, where they're true.
   - **What it did:** it said "Their next eggs will be laid in Alder Hollow in year 19." So a player
     who goes by it misses a twig. With the 7s carried to Elm Ridge instead, it says year 21 of the
     3s, which lay in years 10, 13, 16 and 19. The year was wrong in 21 of the 127 such sentences
     that were read in other forests.
2. **With a large font in the browser, some twigs can't be seen or pressed.**
   - **Input:** set Chromium's font size to 24 px ("Very large"), in a window 1280 px wide. Carry all
     the 7s from Alder Hollow to Beech Hill in year 7, and all the 4s from Elm Ridge to Beech Hill in
     year 17. Go to year 21.
   - **Right answer:** each of Beech Hill's eight twigs can be pressed or dragged. The strip says
     "Hybrid 2s, 9s, 11s and 12s are in the twigs. Drag their twig to a quiet wood".
   - **What it did:** the twigs piled up past the top of the valley, where they're cut off and can't
     be scrolled to. The 12s didn't show at all, and at 1180 px nor did the 9s and 11s. At 20 px
     ("Large"), a grove with seven twigs lost one on a touch screen of 1133 or 1180 px. None was lost
     at the usual 16 px.
3. **The woods and the calendar stay blank after the browser restarts its graphics.**
   - **Input:** with the years stopped in year 7, and canvases drawn by the GPU, restart Chromium's
     GPU process, as a driver's reset would. This was done with DevTools' `Browser.crashGpuProcess`,
     on a software GPU.
   - **Right answer:** the pictures come back, since the browser restored all three canvases.
   - **What it did:** ten seconds later there were cicadas, but no sky, trees, soil or spiral.
     Pointing at the spiral brought it back. The woods came back only when the game changed, as by
     passing a year.

### What was tried

It was on the released page, in headless Chromium. No real phone or other browser was tried, and nor
was a real loss of the focus, which headless windows didn't give.

- **Against a new model of the rules,** in 300 forests, with no difference but bug 1: 1,492 broods'
  fates, 1,407 of the woods' previews for whole and half twigs, 600 years pointed at on the spiral,
  the table of cycles, the years of all ten honors, and 20 endings with their offers to turn back.
- **The largest crowds:** 238,000 in one grove, by real moves. The eggs of a crowd of 1,150,000,
  whose sums pass 2^53, were exact in a test that was run as JavaScript.
- **Keys** in the menu, under a question, under the closing words and with modifiers. Double clicks,
  sorting each column, two fingers at once, and turning a phone with a twig in hand.
- **Coming back** by the browser's Back button, and to a frozen tab, after another window had played.
- **Swift** from year 850 kept 23 to 24 years a second, even with the processor slowed four times.
- **The sound** was measured, and not listened to. It peaked at a tenth of full scale at Swift, and
  was silent once turned off.
- **The strip** at 14 sizes from 320 to 1920 px, up to 12 twigs in a grove, and high contrast.

### For the owner to decide

1. **The strip can hide a last chance on a tablet.** README.md says that it may scroll, "above all
   on a phone". In year 1, carry half of the 4s from Elm Ridge to Alder Hollow, follow the plan for
   the 11s, and go to year 7. On a touch screen of 1133 to 1194 px, "Last chance for the 3s" is below
   the strip's edge, with only the tips of its letters showing. The years stop, but seem to stop for
   the other news. Should the strip grow, or a last chance come before the hybrids?
2. **With a light high-contrast theme, the spiral shows no collisions,** since their white rings are
   then on white. Should the spiral keep its dark ground?
