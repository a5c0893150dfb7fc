#!/usr/bin/env -S python3 -B
"""Twigs can be seen, pressed and dragged, whatever the browser's font and the screen's width."""
from chromium import open_tab

WOODS = ["Alder Hollow", "Beech Hill", "Chestnut Dell", "Dogwood Bend", "Elm Ridge", "Far Oaks"]

# Only the page is scrolled, as a keeper could, until the element is clear of a phone's two bars.
SCROLL_TO = """label => {
  const element = document.querySelector(`[aria-label="${label}"]`)
  const middle = box => ({ x: box.x + box.width / 2, y: box.y + box.height / 2 })
  scrollBy({ top: middle(element.getBoundingClientRect()).y - 380, behavior: 'instant' })
  return middle(element.getBoundingClientRect())
}"""

# A twig has to lie within its grove and hold its words, and nothing may lie over any side of it.
OUT_OF_REACH = """() => [...document.querySelectorAll('.twig')].filter(twig => {
  (SCROLL_TO)(twig.ariaLabel)
  const box = twig.getBoundingClientRect()
  const holds = (outer, inner) =>
    outer.left <= inner.left + 0.5 && inner.right <= outer.right + 0.5
      && outer.top <= inner.top + 0.5 && inner.bottom <= outer.bottom + 0.5
  const isOnTop = ([across, down]) => twig.contains(
    document.elementFromPoint(box.x + across * box.width, box.y + down * box.height))
  return !(holds(twig.closest('.plot').getBoundingClientRect(), box)
    && [...twig.children].every(part => holds(box, part.getBoundingClientRect()))
    && [[0.5, 0.5], [0.1, 0.5], [0.9, 0.5], [0.5, 0.1], [0.5, 0.9]].every(isOnTop))
}).map(twig => twig.ariaLabel)""".replace("SCROLL_TO", SCROLL_TO)

MATCHES = "selector => document.querySelector(selector) != null"


def entry_of(move):
    """A move is written as in site/src/rules/long_game.tests."""
    year, share, *rest = move.split(":")
    if share == "plant":
        return {"year": int(year), "deed": {"plant": "ABCDEF".index(rest[0])}}
    cycle, source, target = rest
    carry = ["ABCDEF".index(source), "ABCDEF".index(target), int(cycle), share]
    return {"year": int(year), "deed": {"carry": carry}}


def journal_of(year, moves):
    return {"year": year, "entries": [entry_of(move) for move in moves.split()]}


def label_of(cycle, site):
    return f"Twig of {cycle}s in {WOODS[site]}"


def cycles_in(tab, site):
    return sorted(tab.run(
        "site => [...document.querySelectorAll(`#plot-${site} .twig b`)].map(b => +b.textContent)",
        site))


def press(tab, cycle, site):
    label = label_of(cycle, site)
    tab.stroke(tab.run(SCROLL_TO, label))
    tab.wait_for(MATCHES, f'[aria-label="{label}"][aria-pressed="true"]')


def drag(tab, cycle, site, to):
    start = tab.run(SCROLL_TO, label_of(cycle, site))
    wood = tab.run("to => document.querySelector(`#plot-${to}`).getBoundingClientRect().x", to)
    tab.stroke(start, {**start, "y": start["y"] + 20}, {**start, "x": wood + 40})
    tab.wait_for(MATCHES, f'[aria-label="{label_of(cycle, to)}"]')


def eight_twigs_in_beech_hill(tab):
    screens = [(24, 1280, False), (24, 1180, False), (24, 700, False), (24, 320, True),
               (20, 1133, True)]
    for screen in screens:
        tab.open_saved(journal_of(21, "7:all:7:A:B 17:all:4:E:B"))
        tab.set_screen(*screen)
        assert cycles_in(tab, 1) == [2, 3, 4, 5, 7, 9, 11, 12]
        assert not (lost := tab.run(OUT_OF_REACH)), (screen, lost)
        for cycle in cycles_in(tab, 1):
            press(tab, cycle, 1)
        drag(tab, 12, 1, 2)
        assert cycles_in(tab, 1) == [2, 3, 4, 5, 7, 9, 11] and cycles_in(tab, 2) == [12]


with open_tab() as tab:
    eight_twigs_in_beech_hill(tab)
