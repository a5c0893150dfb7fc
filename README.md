# Keeper of the Long Broods

Look after a forest of cicadas for a thousand years. You begin with broods that come up every 3, 4
or 5 years, and with birds that multiply after every feast. Cross the broods into longer cycles,
and keep the 11s, 13s, 17s and 19s singing while the woods grow old and fall around them.

It's a web page written in Stet, and drawn on 2D canvases. Stet's pages are experimental, and this
one has been tried only in Chromium.

    stet run --watch       # serves it at http://127.0.0.1:8080
    stet test --scripts    # runs the tests, which need Chromium and Python
    stet prove             # proves the claims
    stet release           # writes the site to site/dist

## How to play

- **Press Play.** The years stop by themselves when there's a new hybrid, a cycle's last chance, a
  fallen wood, or a carry that you've planned.
- **Drag a twig of eggs to another wood,** or press it and then choose all or half. Each wood shows
  whom the brood would meet there, and how long it would last.
- **Missed a swarm?** "Previous swarm", beside Undo, or the key B, takes you back to it.
- **Plant a wood** in a clearing, for an acorn.
- **Read the spiral.** Solid beads are past swarms, hollow ones are those to come if you do nothing,
  and a white ring is a collision. Wind it to a cycle, and that cycle's years line up in spokes.
  Choose a year to run to it, or to turn back and try again. From the keyboard, ← and → go a year at
  a time, Page Up ten later and Page Down ten earlier, and Home and End to the ends of those shown.
- **Find a plan** for any cycle in the notebook's Plans tab, and follow it. The spiral marks its two
  years, and the strip says when it's time to carry.

There are ten honors to earn, and the strip above the valley suggests the next. The game is saved in
the browser as you play, and every tab shows the same one. A tab that finds it has fallen behind
drops its own last change and catches up. The years stop when their window loses the focus, and stay
stopped until you press something.

Turning back asks first if it would drop a move, which is one made in the chosen year or later. The
years stop while it asks, and a no changes nothing else. If another tab changes those moves in the
meantime, a yes brings the question back with the new number, and if it goes back past that year, a
yes does nothing. Starting a new forest always asks, once. Undo and Redo never do.

Press `?` for the help and the keys. Holding N or S hurries the years along as far as the next news,
and it takes a new press to go past that, unless "Pause for news" is off.

For half a second after the years pass into one that has news, in this window or another, any press
that would let another year pass is dropped. A move, Undo, Redo or turning back works at once, and
ends the wait. There's no wait after a reload, or while "Pause for news" is off.

## The rules

The first three are the brief's. The numbers, and the rest, are this page's own choices.

1. A cicada comes up exactly its cycle after the year it was laid. Nothing underground can be moved
   or harmed, even when its wood falls.
2. Only cicadas that are above ground in the same grove and year can mate.
3. Birds eat up to their appetite, which is 25 each, and take the same share of every brood that is
   up. So a brood loses fewer in company.
4. Every two birds that eat their fill raise a chick. Hungry birds drift away, sooner from a large
   flock, but 40 always stay.
5. Survivors pair at random and lay 8 eggs to a pair, up to the 40,000 that a grown wood has twigs
   for. A mixed pair's young wait for the sum or the difference of their parents' cycles. Cycles
   outside 2 to 19, and clutches of under 100, never hatch. A wood's room limits only the eggs that
   are laid there, and not those that are carried in.
6. A wood takes 20 years to grow and falls at 220. You start with two acorns, and get another every
   40 years.
7. A cycle has its last chance in a year when the forest has at least 1,500 new eggs of it, whoever
   their parents were, and, if you do nothing more, none of the next years, as many as its cycle,
   will have that many. There's no warning for eggs that are due after year 1,000.
8. At a last chance the strip names the cycle, its twigs are marked, and the years stop, unless
   "Pause for news" is off. While the strip announces a cycle as a new hybrid, it doesn't also name
   it under "Last chance". After each move, the warning follows the new forecast.
9. A cycle will lay again if, when you do nothing more, one of the next years, as many as its cycle
   and none past 1,000, has any new eggs of it, whoever their parents are. This year's don't count.
   So a brood that's due after year 1,000 counts as not laying again.
10. When the strip suggests a chorus of a cycle that the forest is without, it says how to breed it:
    the coming collision, else the parents to cross, else that no two living cycles make it. If the
    forest has the cycle and it will lay again, the strip says to carry a twig when it does. If it
    won't, the strip says "If you do nothing, those in the forest won't lay again", and then how to
    breed it. Such a cycle is still suggested, and still counts as a parent, while any of it lives.
    A living cycle may be named as its own parent. After each move, the advice follows the new
    forecast.
11. The strip says that a coming collision lays "Their next eggs" if the forest has ever had that
    cycle, and "Their first eggs" if not.
12. A plan for a cycle is one carry of a whole twig, this year or in the next 19, with no other move.
    Afterwards, within today's forecast, the wood it's carried to has a collision that lays at least
    1,500 eggs of that cycle as a hybrid, in a year when that wood would otherwise have laid fewer
    than 1,500 of it. The first such collision is the plan's. As in the list of collisions, a cycle
    that came up in a collision isn't one of its hybrids. An ended game has no plans.
13. Plans are ordered by earliest collision, most eggs, earliest carry, shortest cycle carried, and
    then by the names of the woods carried from, and to. Of those whose collisions share a year and
    a wood, only the first counts. The first three are listed. The list waits while the years run.
14. You follow one plan at a time, and its carry's year is news. Making that carry in that year, or
    starting a new forest, ends it quietly. After any other move, Undo, Redo, turning back or passing
    year, the same carry in the same year is judged afresh by rule 12. If it's no longer a plan, it
    ends, and the window that made the change says that it's off.
15. Following isn't a move, and nothing revives a plan that has ended. The followed plan outlasts a
    reload, and every window shows the same one. A saved plan that can't be read, or doesn't work,
    is dropped without a word, and the forest is kept.
16. "Previous swarm" turns back to the latest year before this one in which any brood came up, even
    one that was all eaten. You get that year as it was before any move in it. So, like any turning
    back, it asks first if you've made a move in that year or since. A yes does nothing if another
    window has meanwhile made a different year the previous swarm's. Holding B goes back only once.
17. On "All 1,000", a century's label lies on its own turn of the spiral, within two years of its
    place and clear of every bead. It's left out if there's no such room.
18. Plans dates a cycle's next eggs with the first year after this one, within the forecast, that has
    any new eggs of it, whoever their parents are, and with the first wood from A to F that has them
    then. It does so just when there's such a year, even while the years run. As in rule 11, they're
    the "first" if the forest has never had that cycle.
19. Twigs pile up from the ground, and hang down over the soil if they would cover their wood's
    labels. They're smaller in a narrow or crowded grove, and more than ten don't give their counts.
20. The news is in this order: "Time to carry", a last chance, hybrids, and fallen woods. At the usual
    font and any width from 320 px, the bold words of the first two, and "Carry it", are in view
    without scrolling. The strip goes back to its top when the news changes. Its height doesn't
    follow its words, so the valley stays put under a drag.
21. Once a year passes, by any button or key, there's nothing to redo until your next Undo. Undo keeps
    its steps. No year passes in a game that has ended, so its keys leave Redo alone.

Nothing is left to chance, so the forecast, which sees 140 years ahead, is exact.

## What must always hold

- With "Pause for news" on, no year follows one with news in less than half a second, unless you
  change or reload the game.
- Turning back never drops a move that you weren't asked about.
- Undo brings back exactly the game that turning back left.
- Redo never takes away a year that you've played since your last Undo.
- "Previous swarm" never skips a swarm, and never lands on a quiet year. The forest that you land in
  is just the one that you had when that swarm came up.
- A plan on show comes true: if you make its carry and no other move, exactly those eggs are laid,
  in that wood and year.
- No better plan is left off the list, and you're told there's none only when there's none.
- Looking at plans or following one never changes the forest or your moves.
- Every twig that you could carry is within your reach, with any font from 16 to 24 px and at any
  width from 320 px.
- When the page dates a cycle's next or first eggs and you do nothing, they're laid then and there,
  and none of that cycle are laid sooner.
- The forest's rules are fixed, so a save doesn't name them. Every later version must replay an old
  save as the same forest.

## Limits

- Undo doesn't outlast a reload, or a change that's made in another tab. It keeps the last 1,000
  steps, and each move or turning back is one.
- A browser that's killed may lose the last minute of play.
- A browser has no lock on its storage, and its windows take a moment to hear of each other's saves.
  So a move can still be lost if it's made within a moment of another window's last year or move, as
  when the click that takes the focus from a running window also plants a wood. With the first
  window at Swift, in Chromium with no GPU, 3 to 10 of 30 moves were lost when made within 0.15
  seconds of its being left, and none of 30 after 0.3 seconds.
- If a question's yes opens right under the pointer, the second click of a double click answers it.
  Undo brings the game back.
- The strip may scroll if it has several pieces of news. Rule 20 says what stays in view.
- On a phone, "Previous swarm" is with Undo at the top of the page, since the bottom bar is full.
- In a busy forest, the first few centuries have no room for their labels on "All 1,000".
- A plan's collision can be beyond the spiral's near years. The legend then gives its year, and "All
  1,000" shows its mark.
- The keys do nothing while "Cycle to breed" has the focus.
- After the browser restarts its graphics, the pictures may be blank until the game changes.
- A light high-contrast theme hides the spiral's collision rings.

## What's proved

These hold for every forest. But, apart from those under "Turning back", they're proved of the game's
rules, and not of the page around them. So it's only tested that a button, key or drag asks for the
right thing, that the rules are given the game on show and its forecast, and that their answers are
shown in the right words. It's also only tested that nothing crashes or hangs.

The claims are in site/src/rules/, with the longer proofs in its proofs/. Those about the page are in
site/src/app.stet, state/following.stet and views/guide.stet.

**A year in a grove**

- Just the broods that were laid a cycle ago come up. The others stay as they were, and none is ever
  overdue. A grove has one brood for each cycle and year, of at least 100, so a collision is always
  of different cycles.
- The birds eat their appetite, or everything if there's less. Each brood loses its share of that to
  within one insect, and never more than it would have lost alone.
- A flock that eats its fill grows by half, and none grows by more. One that eats nothing shrinks,
  but never below 40.
- Every egg is dated with the year it's laid. Its cycle comes from parents that came up in that grove
  that year, and survived the birds.
- Each cycle gets just the eggs that rule 5 gives it, rounded down, or none if that's under 100.
  Together they never outnumber the twigs. A brood that comes up alone breeds true, and a collision
  gives each hybrid from 2 to 19 whose part would fill a twig.
- A wood gains twigs for 2,000 eggs a year until it's 20, and falls at 220. None springs up by
  itself. An acorn comes every 40 years.

**The keeper's moves**

- A twig, or half of one, can be carried just when it has at least 100 eggs and goes to another
  standing wood. Just those eggs move, and keep their cycle and year. Nothing else changes: no other
  brood, flock or wood, and no acorn.
- Planting succeeds just when there's a clearing and an acorn. It costs one, and changes nothing but
  that grove's wood.
- A move that is refused changes nothing.

**The game**

- Each move is written in the game's journal, which is what's saved, just as it was made. Each year,
  the history gains the summers that the groves really had, and keeps the earlier ones.
- The game ends in year 1,000 or when no brood is left, and no sooner.
- Replaying a game's journal gives the very same game. A game can be turned back to any of its
  years, and then has the history up to that year and the moves from before it.
- A saved journal reads back as it was, and one that couldn't have been played is refused. This takes
  the browser's JSON parser on trust. That the page does save after each change is only tested.
- The forecast has the next 140 years, or all that are left, and they're just the years that come if
  the keeper does nothing more.

**Plans**

- Every listed plan meets rule 12, and comes true. Make its carry and no other move, and just the
  cycles that it names come up in that wood and year, and lay as many of the wanted eggs as it says.
- The list is the first three plans by rule 13, so no better one is left off. That the woods run
  from A to F, which breaks the last tie, is only tested.
- The list is empty only if there's no plan. Half a twig, or a carry that gives under 1,500 eggs, may
  still breed the cycle, since rule 12 doesn't count those.
- A followed plan ends quietly with its carry or a new forest. Any other change calls it off if it no
  longer works, and otherwise leaves it. Its carry is news in its year, and in no other. That the
  page checks the plan after every change is only tested.
- Plans dates a cycle's next eggs just when the forecast has any, and names the first wood that has
  them. If you do nothing, they're laid then and there, and none of that cycle sooner. Whether it
  calls them the "first" is only tested.
- Searching for plans can't change the forest. "Follow", "Stop following" and "Find a plan" never
  save a change to it.

**Turning back**

These cover every button and key that turns back or starts a new forest, "Previous swarm" included.
They don't cover Undo and Redo, which can drop moves without asking.

- The page starts a new forest only after a yes to a question.
- Turning back drops no move without a yes, either to a new forest or to a question that gave that
  year and the number of moves that are then dropped.
- Before a game is turned back, it's kept for Undo, just as it was.
- A question that offers Undo ends "until you leave the page or play in another window."

It's only tested that a yes does turn back or start over, that turning back doesn't ask when there's
nothing to drop, that Undo brings back the game that you left, and that a passing year empties Redo.
Undo has its limits, above.

**The previous swarm**

- Its year is the latest before this one in which a brood came up, so it's never quiet and skips no
  swarm. There's none only if no brood came up before this year.
- Turning back to that year gives the very game that you had when the swarm came up, before any move
  in that year.

That the button and B go to that year, and check it again after a question, is only tested.

**What the keeper is told**

- Until the game ends, the news names every cycle that has its last chance, either as that or as a
  new hybrid, and never as both. It gives no other cycle a last chance. That the years then stop is
  only tested.
- Until then too, a cycle is called a new hybrid just when it has at least 1,500 new eggs, none of it
  came up this year, and each grove has just as many of it as were laid there this year.
- There's advice as long as some honor is neither earned nor on course, and it's about such an honor.
- The advice says to wait for a cycle's eggs only if the forest has it and it will lay again. It says
  that a cycle won't lay again only if the forest has it and it won't. It calls a collision's eggs
  the first just when the forest has never had their cycle.
- The way to breed a cycle is the first coming collision that has it as a hybrid. If there's none,
  it's living parents that do make it. It's called out of reach only if no two do. That no eggs of
  the cycle come sooner than the strip's collision is only tested.
- The coming collisions leave none out and make none up, though the page shows only the first five.
  Each names just the cycles that come up in it, and just the others that are laid. That each is
  counted once, and in order, is only tested.
- The table of cycles has every cycle that has come up, with all of its swarms and all that are
  alive now. Its years, and that it lists a cycle that has only been laid, are only tested.
- An honor for one cycle's chorus is dated with a year, past or foreseen, in which 10,000 of it
  survive in one grove. It has no date only if there's no such year, and it's earned just when such a
  year has come. That the date is the first such year is only tested.
- A wood offers to take the twig in hand just when it can be carried there. What it says would come
  of the twig is only tested.

## What's only tested

- The forest that a game begins with.
- The order of collisions, each brood's fate, what a wood says would come of a twig, the news of
  fallen woods, and that the forest had none of a new hybrid the year before. These are compared
  with letting the years pass and watching, in a game of a thousand years and, but for the twigs'
  trials, in drawn games. The table of cycles is compared with a plain count.
- That an ended game has no plans. The lists of plans are also compared with making every move in a
  whole game and watching, in six years of the long game and in drawn games.
- That each date of eggs on the page, in Plans or the strip, is the one that then comes true. They're
  read back in 20 drawn games.
- That "Previous swarm" is disabled in year 1, stops the years, empties your hand, and goes back once
  for a held key. Where it lands is also compared with copies of the game that were kept at each
  swarm, all through the long game and in drawn games.
- That the centuries' labels are clear of the beads, in five years of the long game and however the
  spiral is wound. The room for a label is reckoned for a wide font, and isn't measured.
- That every twig is in reach. test/twigs.py tries from 1 to 18 in a grove, with three sizes of font
  and at seven widths. It's a script, since a page test can't set the browser's font.
- That the carry and a last chance are in view. test/strip.py tries their longest words at 58 widths.
- Saving the followed plan, dropping one that's broken, and showing the same one in every window.
- The other five honors, which open honor the strip suggests, that it finds every pair of parents,
  that the welcome's meeting will come, and the year that a silent forest offers to turn back to.
- Which journal the page saves, and which it brings back for Undo, Redo, turning back or another
  tab. That a tab which has fallen behind leaves the newer save alone. Undo and Redo are also
  compared with two plain lists of games, in drawn runs of play.
- The half second's wait at the news, and that the years stop when their window loses the focus. A
  test takes the focus by hiding the window, and none takes it from a window that stays in view.
- After every event in a page test: that the game which is shown is the one that was given to be
  saved, that a twig in hand is still in its grove while the years wait, that the years aren't
  running through news, and that a year which has just passed leaves nothing to redo. These four
  aren't checked in the released page.
- What the page shows, and its controls. Page tests read back its figures and lists, and sample the
  canvases' pixels.
- One whole game, which earns every honor, ends with the same birds, broods and counts of swarms as
  in a separate program that was written from the same rules.

No test listens to the sound.

## The code

In site/src/, rules/ is the game, with no vars or views. state/ holds the vars, paint/ draws on the
canvases, and views/ has the markup. The scripts in test/ drive the built page in Chromium.

A save is the journal of the keeper's moves, which is replayed, and that's why the rules mustn't
change. One that can't be played is set aside. The followed plan is saved apart from it, as just the
cycle and the carry.

The search for plans runs on the page's own thread. In Chromium on a desktop it took under 50 ms,
in forests with up to 98 twigs in 20 years, which were the busiest that a greedy player could make.

The page uses Stet's look, icons, dialog, toasts, tabs, menus, tooltips and shortcuts, and
extra/data_table and extra/undo. It leaves out three parts that might have fitted:

- extra/sortable puts rows in order, but twigs have no order. They split and merge, and some groves
  refuse them.
- extra/zoomable would only magnify the spiral, which instead redraws itself for 120 or 1,000 years.
- extra/panes isn't needed, since both pictures keep their shapes and the page scrolls.
