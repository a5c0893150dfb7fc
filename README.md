# Keeper of the Long Broods

This is a game in which you look after a forest of cicadas for a thousand years. You begin with
broods that come up every 3, 4 or 5 years, and with birds that multiply after every feast. You cross
the broods into longer cycles, and try to keep the 11s, 13s, 17s and 19s singing while the woods grow
old and fall around them.

It's a web page written in Stet, and drawn on 2D canvases. Stet's pages are experimental, and this
one has been tried only in Chromium.

## Running it

    stet run --watch       # serves it at http://127.0.0.1:8080
    stet test --scripts    # runs the tests, which need Chromium and Python
    stet prove             # proves the claims
    stet release           # writes the site to site/dist

The page shows a valley of six groves. The strip above it gives news and advice, the notebook below
it has the details, and the spiral is a calendar.

### A first game

1. Press Play. The years stop in year 7, when the 3s and 4s of Alder Hollow meet, and the strip says
   "Hybrid 7s are in the twigs." If they stay there, the birds will eat them all in year 14.
2. Press the twig marked "7 10k". Each other wood says what would become of them there, and Chestnut
   Dell says "Lasts past year 147."
3. Press Chestnut Dell to hang the twig there. That earns your first honor, "Foster parent".
4. Press Play. The years stop in year 19 with "Last chance for the 3s." Let them go.
5. In the notebook, press "Year 21" beside the 7s. They come up in that year as a chorus, which earns
   "A new song".

There are ten honors, and the strip suggests the next. From here you can do these things too.

- **Carry twigs** by dragging them. To take only half of one, press it first.
- **Plant a wood** in a clearing, for an acorn.
- **Find a plan** for any cycle in the notebook's Plans tab, and follow it. The spiral marks its two
  years, and the strip says when it's time to carry.
- **Go back to a swarm that you missed** with "Previous swarm", beside Undo, or the key B.
- **Read the spiral.** Solid beads are past swarms, hollow ones are those to come if you do nothing,
  and a white ring is a collision. Wind it to a cycle, and that cycle's years line up in spokes.
  Choose a year to run to it, or to turn back and try again. From the keyboard, ← and → go a year at
  a time, Page Up ten later and Page Down ten earlier, and Home and End to the ends of those shown.

Press `?` for the help and the other keys.

## The forest's rules

The first three are the brief's, and the numbers and the rest are this page's own choices. Nothing is
left to chance, so the forecast, which sees 140 years ahead, is exact.

**These rules must never change.** A save is only a journal of your moves, and doesn't name the
rules. Every later version must replay an old save as the same forest.

1. A cicada comes up exactly its cycle after the year it was laid. Nothing underground can be moved
   or harmed, even when its wood falls.
2. Only cicadas that are above ground in the same grove and year can mate.
3. Birds eat up to their appetite, which is 25 each, and take the same share of every brood that is
   up. So a brood loses fewer in company.
4. Every two birds that eat their fill raise a chick. Hungry birds drift away, sooner from a large
   flock, but 40 always stay.
5. Survivors pair at random and lay 8 eggs to a pair, up to the 40,000 that a grown wood has twigs
   for. A mixed pair's young wait for the sum or the difference of their parents' cycles. Cycles
   outside 2 to 19, and clutches of under 100, never hatch. A wood's room limits only the eggs that
   are laid there, and not those that are carried in.
6. A wood takes 20 years to grow and falls at 220. You start with two acorns, and get another every
   40 years.

## The page's rules

The sentences in bold must always hold, whatever else is changed.

### News

7. A cycle has its last chance in a year when the forest has at least 1,500 new eggs of it, whoever
   their parents were, and, if you do nothing more, none of the next years, as many as its cycle,
   will have that many. There's no warning for eggs that are due after year 1,000.
8. At a last chance the strip names the cycle, and its twigs are marked. While the strip announces a
   cycle as a new hybrid, it doesn't also name it under "Last chance". After each move, the warning
   follows the new forecast.
9. There are four kinds of news, in this order: "Time to carry", a last chance, new hybrids, and
   fallen woods. The strip may scroll, and goes back to its top when the news changes. But at the
   usual font and any width from 320 px, the bold words of the first two, and "Carry it", are in view
   without scrolling. Its height doesn't follow its words, so the valley stays put under a drag.

### When the years stop

10. While "Pause for news" is on, the years stop at any news. Holding N or S hurries them along that
    far, and it takes a new press to go past it.
11. **With "Pause for news" on, no year follows one with news in less than half a second, unless you
    change or reload the game.** The wait begins when the years pass into the news, in this window or
    another, and any press that would let a year pass during it is dropped. A move, Undo, Redo or
    turning back works at once, and ends the wait. There's no wait while "Pause for news" is off.
12. The years stop when their window loses the focus, and stay stopped until you press something.

### Advice, and the dates of eggs

13. A cycle will lay again if, when you do nothing more, one of the next years, as many as its cycle
    and none past 1,000, has any new eggs of it, whoever their parents are. This year's don't count.
    So a brood that's due after year 1,000 counts as not laying again.
14. When the strip suggests a chorus of a cycle that the forest is without, it says how to breed it:
    the coming collision, else the parents to cross, else that no two living cycles make it. If the
    forest has the cycle and it will lay again, the strip says to carry a twig when it does. If it
    won't, the strip says "If you do nothing, those in the forest won't lay again", and then how to
    breed it. Such a cycle is still suggested, and still counts as a parent, while any of it lives.
    A living cycle may be named as its own parent. After each move, the advice follows the new
    forecast.
15. Plans dates a cycle's next eggs with the first year after this one, within the forecast, that has
    any new eggs of it, whoever their parents are, and with the first wood from A to F that has them
    then. It does so just when there's such a year, even while the years run. Plans and the strip
    both say "Their next eggs" if the forest has ever had that cycle, and "Their first eggs" if not.
    **When the page dates a cycle's eggs and you do nothing, they're laid then and there, and none of
    that cycle are laid sooner.**

### Plans

16. A plan for a cycle is one carry of a whole twig, this year or in the next 19, with no other move.
    Afterwards, within today's forecast, the wood it's carried to has a collision that lays at least
    1,500 eggs of that cycle as a hybrid, in a year when that wood would otherwise have laid fewer
    than 1,500 of it. The first such collision is the plan's. As in the list of collisions, a cycle
    that came up in a collision isn't one of its hybrids. An ended game has no plans.
    **A plan on show comes true: if you make its carry and no other move, exactly those eggs are laid,
    in that wood and year.**
17. Plans are ordered by earliest collision, most eggs, earliest carry, shortest cycle carried, and
    then by the names of the woods carried from, and to. Of those whose collisions share a year and
    a wood, only the first counts. The first three are listed. The list waits while the years run.
    **No better plan is left off the list, and you're told there's none only when there's none.**
18. You follow one plan at a time, and its carry's year is news. Making that carry in that year, or
    starting a new forest, ends it quietly. After any other move, Undo, Redo, turning back or passing
    year, the same carry in the same year is judged afresh by rule 16. If it's no longer a plan, it
    ends, and the window that made the change says that it's off. Nothing revives a plan that has
    ended. **Looking at plans or following one never changes the forest or your moves.**

### Turning back, Undo and Redo

19. **Turning back never drops a move that you weren't asked about.** It asks if a move was made in
    the chosen year or later. The years stop while it asks, and a no changes nothing else. If another
    window changes those moves in the meantime, a yes brings the question back with the new number,
    and if it goes back past that year, a yes does nothing. Starting a new forest always asks, once.
    Undo and Redo never do.
20. "Previous swarm" turns back to the latest year before this one in which any brood came up, even
    one that was all eaten. **It never skips a swarm, and never lands on a quiet year. The forest
    that you land in is just the one that you had when that swarm came up,** before any move in that
    year. So it asks as rule 19 says, and a yes does nothing if another window has meanwhile made a
    different year the previous swarm's. Holding B goes back only once.
21. **Undo brings back exactly the game that turning back left.** It keeps the last 1,000 steps, and
    each move or turning back is one. It doesn't outlast a reload, or a change in another window.
22. **Redo never takes away a year that you've played since your last Undo.** Once a year passes, by
    any button or key, there's nothing to redo until your next Undo, though Undo keeps its steps. No
    year passes in a game that has ended, so its keys leave Redo alone.

### Saving

23. The game is saved in the browser as you play, and every window shows the same one. A window that
    finds it has fallen behind drops its own last change and catches up. A save that can't be played
    is set aside.
24. The followed plan is saved apart from the game, as just the cycle and the carry. It too outlasts a
    reload, and is the same in every window. A saved plan that can't be read, or doesn't work, is
    dropped without a word, and the forest is kept.

### The pictures

25. Twigs pile up from the ground, and hang down over the soil if they would cover their wood's
    labels. They're smaller in a narrow or crowded grove, and more than ten don't give their counts.
    **Every twig that you could carry is within your reach, with any font from 16 to 24 px and at any
    width from 320 px.**
26. On "All 1,000", a century's label lies on its own turn of the spiral, within two years of its
    place and clear of every bead. It's left out if there's no such room, as happens to the first few
    centuries in a busy forest.

## Limits

- A browser that's killed may lose the last minute of play.
- A browser has no lock on its storage, and its windows take a moment to hear of each other's saves.
  So a move can still be lost if it's made within a moment of another window's last year or move, as
  when the click that takes the focus from a running window also plants a wood. With the first
  window at Swift, in Chromium with no GPU, 3 to 10 of 30 moves were lost when made within 0.15
  seconds of its being left, and none of 30 after 0.3 seconds.
- If a question's yes opens right under the pointer, the second click of a double click answers it.
  Undo brings the game back.
- On a phone, "Previous swarm" is with Undo at the top of the page, since the bottom bar is full.
- A plan's collision can be beyond the spiral's near years. The legend then gives its year, and "All
  1,000" shows its mark.
- The keys do nothing while "Cycle to breed" has the focus.
- After the browser restarts its graphics, the pictures may be blank until the game changes.
- A light high-contrast theme hides the spiral's collision rings.

## What's proved

These hold for every forest. All but the last group are about the game's rules, and not the page
around them.

### A year in a grove

- Just the broods that were laid a cycle ago come up. The others stay as they were, and none is ever
  overdue. A grove has one brood for each cycle and year, of at least 100, so a collision is always
  of different cycles.
- The birds eat their appetite, or everything if there's less. Each brood loses its share of that to
  within one insect, and never more than it would have lost alone.
- A flock that eats its fill grows by half, and none grows by more. One that eats nothing shrinks,
  but never below 40.
- Every egg is dated with the year it's laid. Its cycle comes from parents that came up in that grove
  that year, and survived the birds.
- Each cycle gets just the eggs that rule 5 gives it, rounded down, or none if that's under 100.
  Together they never outnumber the twigs. A brood that comes up alone breeds true, and a collision
  gives each hybrid from 2 to 19 whose part would fill a twig.
- A wood gains twigs for 2,000 eggs a year until it's 20, and falls at 220. None springs up by
  itself. An acorn comes every 40 years.

### Moves and the game

- A twig, or half of one, can be carried just when it has at least 100 eggs and goes to another
  standing wood. Just those eggs move, they keep their cycle and year, and nothing else changes.
- Planting succeeds just when there's a clearing and an acorn. It costs one, and changes nothing but
  that grove's wood.
- A refused move changes nothing, and any other is written in the journal just as it was made. Each
  year, the history gains the summers that the groves really had, and keeps the earlier ones.
- The game ends in year 1,000 or when no brood is left, and no sooner.
- Replaying a game's journal gives the very same game. A game can be turned back to any of its
  years, and then has the history up to that year and the moves from before it.
- The previous swarm's year, and the game that turning back to it gives, are those of rule 20.
  There's no such year only if no brood came up before this one.
- A saved journal reads back as it was, and one that couldn't have been played is refused. This takes
  the browser's JSON parser on trust.

### What you're told

- The forecast has the next 140 years, or all that are left, and they're just the years that come if
  you do nothing more.
- Until the game ends, the news names every cycle that has its last chance, either as that or as a
  new hybrid, and never as both. It gives no other cycle a last chance.
- Until then too, a cycle is called a new hybrid just when it has at least 1,500 new eggs, none of it
  came up this year, and each grove has just as many of it as were laid there this year.
- A cycle's next eggs get a date just when the forecast has any, with the first wood that has them.
  If you do nothing, they're laid then and there, and none sooner. They're called the first just
  when the table of cycles has never had theirs. Plans and the strip both use this date.
- There's advice as long as some honor is neither earned nor on course, and it's about such an honor.
  It says to carry a living cycle's next twig just if it will lay again, and warns just if it won't.
- The way to breed a cycle is the first coming collision that has it as a hybrid. If there's none,
  it's living parents that do make it. It's called out of reach only if no two do.
- The coming collisions leave none out and make none up, though the page shows only the first five.
  Each names just the cycles that come up in it, and just the others that are laid.
- The table of cycles has every cycle that has come up, with all its swarms and all that are alive.
- An honor for one cycle's chorus is dated with a year, past or foreseen, in which 10,000 of it
  survive in one grove. It has no date only if there's no such year, and it's earned just when such a
  year has come.
- A wood offers to take the twig in hand just when it can be carried there.

### Finding and following plans

- Every listed plan has the carry and collision of rule 16, and comes true, with just the parents and
  the eggs that it names.
- The list is the first three plans by rule 17, and is empty only if there's no plan. Half a twig, or
  a carry that gives under 1,500 eggs, may still breed the cycle, since rule 16 doesn't count those.
- A followed plan ends quietly with its carry or a new forest. Any other change calls it off if it no
  longer works, and otherwise leaves it. Its carry is news in its year, and in no other.

### The buttons and keys

These cover all of them but Undo and Redo, which can drop moves without asking.

- The page starts a new forest only after a yes to a question.
- Turning back drops no move without a yes, either to a new forest or to a question that gave that
  year and the number of moves that are then dropped.
- Before a game is turned back, it's kept for Undo, just as it was.
- A question that offers Undo ends "until you leave the page or play in another window."
- Searching for plans can't change the forest. "Follow", "Stop following" and "Find a plan" never
  save a change to it.

## What's only tested

### In the rules

- Tests let the years pass and watch, in random games and in the long game, which lasts a thousand
  years and earns every honor. That checks each brood's fate, the news of fallen woods, that
  collisions are counted once and in order, and that the forest had none of a new hybrid the year
  before. What a wood says would come of a twig is checked in the long game alone.
- A plain count checks the years in the table of cycles, and that it lists a cycle that has only been
  laid.
- Examples check the forest that a game begins with, the year that a silent forest offers to turn back
  to, that an ended game has no plans, and that the woods run from A to F, which breaks ties.
- Examples also check that a chorus is dated with its first year, the other five honors, which honor
  the strip suggests, that it finds every pair of parents, and that the welcome's meeting will come.

Some of what's proved is tested as well. The plans are compared with making every move and watching,
and the previous swarm with copies of the game that were kept at each swarm. The long game ends with
the same birds, broods and counts of swarms as in a separate program written from the same rules.

### On the page

- Page tests check that each button, key or drag asks for the right thing, that the rules are given
  the game on show, that their answers are shown in the right words, and that nothing crashes or
  hangs. They read back figures and lists, including the dates of eggs in 20 random games, and sample
  the canvases' pixels. One plays the first game above.
- They check when the years stop (rules 10 to 12). A test takes the focus by hiding the window, and
  none takes it from a window that stays in view.
- They check that a yes does turn back or start over, that there's no question when there's nothing
  to drop, and what Undo and Redo bring back, which is compared with two plain lists of games.
- They check that "Previous swarm" goes to its year, looks again after a question, is disabled in
  year 1, stops the years, empties your hand, and goes back once for a held key.
- They check saving and several windows (rules 23 and 24), and that the followed plan is judged after
  every change.
- After every event, they check that the game on show is the one that was given to be saved, that a
  twig in hand is still in its grove while the years wait, that the years aren't running through
  news, and that Redo is offered only in the game that Undo or Redo brought back. The released page
  doesn't check these four.
- The centuries' labels are checked in five years of the long game, however the spiral is wound. The
  room for a label is reckoned for a wide font, and isn't measured.
- test/twigs.py checks that 1 to 18 twigs in a grove are in reach, with three sizes of font and at
  seven widths. test/strip.py checks that the longest news of a carry and a last chance is in view at
  58 widths. They're scripts, since a page test can't change the browser's font or the page's words.

No test listens to the sound.

## The code

The code is in site/src/.

- rules/ is the game, with no vars or views. Most claims are there, with the longer proofs in
  rules/proofs/. Those about buttons and keys are in app.stet, state/following.stet and
  views/guide.stet.
- state/ holds the vars. Begin with keeper.stet, which has the game and every way to change it.
- paint/ draws on the canvases.
- views/ has the markup, with each view's styles beside it. What they share is in site/style.css.

A rule's tests are beside it. The page tests are in views/, named for a view or for a subject such as
saving or pausing, and those of the whole page are in app.tests. Both folders have a helpers.tests.
A spec function or a test's plain version may look like a copy of the code that it checks. Keep them
apart, so that one slip can't change both.

The search for plans runs on the page's own thread. In Chromium on a desktop it took under 50 ms,
in forests with up to 98 twigs in 20 years, which were the busiest that a greedy player could make.

The page uses Stet's look, icons, dialog, toasts, tabs, menus, tooltips and shortcuts, and
extra/data_table and extra/undo. It leaves out three parts that might have fitted:

- extra/sortable puts rows in order, but twigs have no order. They split and merge, and some groves
  refuse them.
- extra/zoomable would only magnify the spiral, which instead redraws itself for 120 or 1,000 years.
- extra/panes isn't needed, since both pictures keep their shapes and the page scrolls.
