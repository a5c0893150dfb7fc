#!/usr/bin/env -S python3 -B
"""Twigs can be seen, pressed and dragged, whatever the browser's font and the screen's width."""
from chromium import open_tab

WOODS = ["Alder Hollow", "Beech Hill", "Chestnut Dell", "Dogwood Bend", "Elm Ridge", "Far Oaks"]

# Only the page is scrolled, as a keeper could, until the element is clear of a phone's two bars.
SCROLL_TO = """label => {
  const element = document.querySelector(`[aria-label="${label}"]`)
  const middle = box => ({ x: box.x + box.width / 2, y: box.y + box.height / 2 })
  scrollBy({ top: middle(element.getBoundingClientRect()).y - 380, behavior: 'instant' })
  return middle(element.getBoundingClientRect())
}"""

# A twig has to lie within its grove and hold its words, and nothing may lie over any side of it.
OUT_OF_REACH = """() => [...document.querySelectorAll('.twig')].filter(twig => {
  (SCROLL_TO)(twig.ariaLabel)
  const box = twig.getBoundingClientRect()
  const holds = (outer, inner) =>
    outer.left <= inner.left + 0.5 && inner.right <= outer.right + 0.5
      && outer.top <= inner.top + 0.5 && inner.bottom <= outer.bottom + 0.5
  const isOnTop = ([across, down]) => twig.contains(
    document.elementFromPoint(box.x + across * box.width, box.y + down * box.height))
  return !(holds(twig.closest('.plot').getBoundingClientRect(), box)
    && [...twig.children].every(part => holds(box, part.getBoundingClientRect()))
    && [[0.5, 0.5], [0.1, 0.5], [0.9, 0.5], [0.5, 0.1], [0.5, 0.9]].every(isOnTop))
}).map(twig => twig.ariaLabel)""".replace("SCROLL_TO", SCROLL_TO)

# A phone zooms out on a page that's too wide for it, which shrinks the twigs and can spoil a drag.
FITS = """width => document.documentElement.scrollWidth <= width
  && [...document.querySelectorAll('.controls button')].map(button => button.getBoundingClientRect())
    .every(box => box.left >= 0 && box.right <= width)"""

PROSPECTS_FIT = """() => [...document.querySelectorAll('.prospect')].every(prospect =>
  prospect.getBoundingClientRect().top >= prospect.closest('.plot').getBoundingClientRect().top)"""

MATCHES = "selector => document.querySelector(selector) != null"


def entry_of(move):
    """A move is written as in site/src/rules/long_game.tests."""
    year, share, *rest = move.split(":")
    if share == "plant":
        return {"year": int(year), "deed": {"plant": "ABCDEF".index(rest[0])}}
    cycle, source, target = rest
    carry = ["ABCDEF".index(source), "ABCDEF".index(target), int(cycle), share]
    return {"year": int(year), "deed": {"carry": carry}}


def journal_of(year, moves):
    return {"year": year, "entries": [entry_of(move) for move in moves.split()]}


def label_of(cycle, site):
    return f"Twig of {cycle}s in {WOODS[site]}"


def cycles_in(tab, site):
    return sorted(tab.run(
        "site => [...document.querySelectorAll(`#plot-${site} .twig b`)].map(b => +b.textContent)",
        site))


def press(tab, cycle, site):
    label = label_of(cycle, site)
    tab.stroke(tab.run(SCROLL_TO, label))
    tab.wait_for(MATCHES, f'[aria-label="{label}"][aria-pressed="true"]')


def drag(tab, cycle, site, to):
    start = tab.run(SCROLL_TO, label_of(cycle, site))
    wood = tab.run("to => document.querySelector(`#plot-${to}`).getBoundingClientRect().x", to)
    tab.stroke(start, {**start, "y": start["y"] + 20}, {**start, "x": wood + 40})
    tab.wait_for(MATCHES, f'[aria-label="{label_of(cycle, to)}"]')


def eight_twigs_in_beech_hill(tab):
    screens = [(24, 1280, False), (24, 1180, False), (24, 700, False), (24, 320, True),
               (20, 1133, True)]
    for screen in screens:
        tab.open_saved(journal_of(21, "7:all:7:A:B 17:all:4:E:B"))
        tab.set_screen(*screen)
        assert cycles_in(tab, 1) == [2, 3, 4, 5, 7, 9, 11, 12]
        assert not (lost := tab.run(OUT_OF_REACH)), (screen, lost)
        assert tab.run(FITS, screen[1]), screen
        for cycle in cycles_in(tab, 1):
            press(tab, cycle, 1)
            assert tab.run(PROSPECTS_FIT), (screen, cycle)
        drag(tab, 12, 1, 2)
        assert cycles_in(tab, 1) == [2, 3, 4, 5, 7, 9, 11] and cycles_in(tab, 2) == [12]


# After these moves, year 33 has twigs of all 18 cycles, which is as many as a grove can have.
EVERY_CYCLE = """
    1:plant:D 1:plant:F 1:half:5:B:F 5:half:4:E:D 5:all:4:E:F 6:half:5:F:A 7:all:7:A:B 11:half:5:F:E
    11:half:5:E:C 14:half:7:B:C 14:all:7:B:E 14:all:7:C:D 14:half:7:E:C 14:half:7:C:F 14:half:7:F:C
    16:half:5:F:D 19:all:4:A:E 19:half:7:A:E 21:half:5:B:F 21:half:2:E:A 25:all:2:C:B 25:half:2:B:A
    29:half:4:D:C 29:half:4:F:B 30:half:3:D:F 30:half:3:D:C 30:half:3:D:B 30:all:3:B:E
"""

# Groves are narrowest at 320, 641 and 1101 px, just after the page's layout changes.
WIDTHS = [320, 400, 640, 641, 800, 1101, 1280]


def any_number_of_twigs(tab):
    tab.open_saved(journal_of(33, EVERY_CYCLE))
    twigs = [(cycle, site) for site in range(6) for cycle in cycles_in(tab, site)]
    assert {cycle for cycle, _ in twigs} == set(range(2, 20))

    # One grove gets so many of the longest cycles, whose twigs are widest, and another the rest.
    for count in range(10):
        site, other = count % 6, (count + 3) % 6
        home = {cycle: site if cycle > 19 - count else other for cycle in range(2, 20)}
        carries = [f"33:all:{cycle}:{'ABCDEF'[start]}:{'ABCDEF'[home[cycle]]}"
                   for cycle, start in twigs if start != home[cycle]]
        tab.open_saved(journal_of(33, EVERY_CYCLE + " ".join(carries)))
        assert (len(cycles_in(tab, site)), len(cycles_in(tab, other))) == (count, 18 - count)
        for at, width in enumerate(WIDTHS):
            for font in [16, 20, 24]:
                screen = (font, width, (count + at) % 2 == 0)
                tab.set_screen(*screen)
                assert not (lost := tab.run(OUT_OF_REACH)), (count, screen, lost)
                assert tab.run(FITS, width), (count, screen)


with open_tab() as tab:
    any_number_of_twigs(tab)
    eight_twigs_in_beech_hill(tab)
