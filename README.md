# Keeper of the Long Broods

Look after a forest of cicadas for a thousand years. You begin with broods that come up every 3, 4
or 5 years, and with birds that multiply after every feast. Cross the broods into longer cycles,
and keep the 11s, 13s, 17s and 19s singing while the woods grow old and fall around them.

It's a web page written in Stet, and drawn on 2D canvases. Stet's pages are experimental, and this
one has been tried only in Chromium.

    stet run --watch    # serves it at http://127.0.0.1:8080
    stet test           # runs the tests, which need Chromium
    stet prove          # proves the claims
    stet release        # writes the site to site/dist

## How to play

- **Press Play.** The years stop by themselves when there's a new hybrid, a cycle's last chance, or
  a fallen wood.
- **Drag a twig of eggs to another wood,** or press it and then choose all or half. Each wood shows
  whom the brood would meet there, and how long it would last.
- **Plant a wood** in a clearing, for an acorn.
- **Read the spiral.** Solid beads are past swarms, hollow ones are those to come if you do nothing,
  and a white ring is a collision. Wind it to a cycle, and that cycle's years line up in spokes.
  Choose a year to run to it, or to turn back and try again.

There are ten honors to earn, and the strip above the valley suggests the next. The game is saved in
the browser as you play. Press `?` for the help and the keys.

## The rules

The first three are the brief's. The numbers, and the rest, are this page's own choices.

1. A cicada comes up exactly its cycle after the year it was laid. Nothing underground can be moved
   or harmed, even when its wood falls.
2. Only cicadas that are above ground in the same grove and year can mate.
3. Birds eat up to their appetite, which is 25 each, and take the same share of every brood that is
   up. So a brood loses fewer in company.
4. Every two birds that eat their fill raise a chick. Hungry birds drift away, sooner from a large
   flock, but 40 always stay.
5. Survivors pair at random and lay 8 eggs to a pair, up to the 40,000 that a grown wood has twigs
   for. A mixed pair's young wait for the sum or the difference of their parents' cycles. Cycles
   outside 2 to 19, and clutches of under 100, never hatch.
6. A wood takes 20 years to grow and falls at 220. You start with two acorns, and get another every
   40 years.
7. A cycle has its last chance in a year when the forest has at least 1,500 new eggs of it, whoever
   their parents were, and, if you do nothing more, none of the next years, as many as its cycle,
   will have that many. There's no warning for eggs that are due after year 1,000.
8. At a last chance the strip names the cycle, its twigs are marked, and the years stop, unless
   "Pause for news" is off. While the strip announces a cycle as a new hybrid, it doesn't also name
   it under "Last chance". After each move, the warning follows the new forecast.
9. A cycle will lay again if, when you do nothing more, one of the next years, as many as its cycle
   and none past 1,000, has any new eggs of it, whoever their parents are. This year's don't count.
10. When the strip suggests a chorus of a cycle that the forest is without, it says how to breed it:
    the coming collision, else the parents to cross, else that no two living cycles make it. If the
    forest has the cycle and it will lay again, the strip says to carry a twig when it does. If it
    won't, the strip says "If you do nothing, those in the forest won't lay again", and then how to
    breed it. Such a cycle is still suggested, and still counts as a parent, while any of it lives.
    After each move, the advice follows the new forecast.
11. The strip says that a coming collision lays "Their next eggs" if the forest has ever had that
    cycle, and "Their first eggs" if not.

Nothing is left to chance, so the forecast, which sees 140 years ahead, is exact.

## What's proved

These hold for every forest, whenever the call returns. The claims are in site/src/rules/.

- Each year, in each grove, just the broods that were laid a cycle ago come up. The others stay as
  they were, and none is ever overdue.
- Every egg is dated with the year it's laid. Its cycle is one that comes from two broods, or one,
  that came up in that grove that year and had survivors.
- The birds eat their appetite, or everything if there's less. Each brood loses its share of that to
  within one insect, and never more than it would have lost alone.
- A flock that eats its fill is larger the next year.
- A brood that comes up alone breeds true, and lays all that its numbers and the twigs allow, if
  that makes a clutch. This is proved of the function that lays the eggs. That a grove tells it the
  right number of twigs is only tested.
- Carrying loses no eggs, makes none, and changes no egg's cycle or year. It moves nothing that is
  underground. A whole twig can always be carried to another standing wood, and arrives whole. A
  move that is refused changes nothing.
- Planting succeeds just when there's a clearing and an acorn. It costs one, and disturbs no brood.
- A game never goes past year 1,000.
- Until the game ends, the news names every cycle that has its last chance, either as that or as a
  new hybrid, and never as both. It gives no other cycle a last chance. This is proved of the
  function that reads the year's eggs and the forecast. That those are right, that a grove's eggs
  of one cycle are rightly counted, that a hybrid is really new, and that the page shows the news
  and stops for it, are only tested.
- There's advice as long as some honor is neither earned nor on course. For a chorus of a cycle that
  the forest has, it's to wait for the eggs if the cycle will lay again, and otherwise that it won't
  lay. Neither is said of any other cycle. A coming collision's eggs are called the first just when
  the forest has never had their cycle. This is proved of the function that reads the honors, the
  forecast and the cycles that the forest has and has had. That those are right, and that the strip
  puts the advice in the right words, are only tested.

## What's only tested

- How many of each hybrid a collision gives, and that it gives any. How much a flock grows or
  shrinks by, how a wood ages, and that half a twig is half.
- The forecast, the news of hybrids and fallen woods, the honors and the table of cycles.
- Which honor the strip suggests, and which collision or parents it names.
- Saving, Undo, turning back, and two tabs that share a forest.
- What the page shows, and its controls. Page tests read back its figures and lists, and sample the
  canvases' pixels.
- One whole game, which earns every honor, ends with the same birds, broods and counts of swarms as
  in a separate program that was written from the same rules.

No test listens to the sound.

## The code

In site/src/, rules/ is the game, with no vars or views. state/ holds the vars, paint/ draws on the
canvases, and views/ has the markup. A save is the journal of the keeper's moves, which is replayed,
so a change to the rules changes what an old save means. One that can no longer be played is set
aside.

The page uses Stet's look, icons, dialog, toasts, tabs, menus, tooltips and shortcuts, and
extra/data_table and extra/undo. It leaves out three parts that might have fitted:

- extra/sortable puts rows in order, but twigs have no order. They split and merge, and some groves
  refuse them.
- extra/zoomable would only magnify the spiral, which instead redraws itself for 120 or 1,000 years.
- extra/panes isn't needed, since both pictures keep their shapes and the page scrolls.
