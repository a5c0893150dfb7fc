#!/usr/bin/env -S python3 -B
"""The carry and a last chance are in view at any width, even in the longest words they can have."""
from chromium import open_tab

# Year 7 then has a carry that's due, a last chance and a new hybrid.
JOURNAL = {"year": 7, "entries": [{"year": 1, "deed": {"carry": [4, 0, 4, "half"]}}]}
PLAN = '{"wanted":11,"carry":{"year":7,"from":0,"to":4,"cycle":7}}'

LONGEST = {
    "Time to carry": "Time to carry the 19s from Chestnut Dell to Dogwood Bend.",
    "Last chance": f"Last chance for the {', '.join(f'{n}s' for n in range(2, 19))} and 19s. ",
}

# The strip is at its narrowest just after each change of layout.
WIDTHS = [*range(320, 1400, 20), 481, 641, 861, 1101]

LENGTHEN = """longest => Object.entries(longest).forEach(([start, words]) => {
  const bold = [...document.querySelectorAll('.guide b')].find(b => b.textContent.startsWith(start))
  bold.textContent = words
  bold.dataset.urgent = ''
})"""

OUT_OF_VIEW = """() => {
  const strip = document.querySelector('.guide').getBoundingClientRect()
  return [...document.querySelectorAll('.guide [data-urgent], .guide button')].filter(part => {
    const box = part.getBoundingClientRect()
    return box.top < strip.top || box.bottom > strip.bottom
      || box.left < strip.left || box.right > strip.right
  }).map(part => part.textContent)
}"""

with open_tab() as tab:
    tab.open_saved(JOURNAL)
    tab.run("plan => localStorage.plan = plan", PLAN)
    tab.open_saved(JOURNAL)
    tab.run(LENGTHEN, LONGEST)
    hidden = {}
    for is_touch in [False, True]:
        for width in WIDTHS:
            tab.set_screen(16, width, is_touch)
            if words := tab.run(OUT_OF_VIEW):
                hidden[width, is_touch] = words
    assert not hidden, f"{len(hidden)} of {2 * len(WIDTHS)} screens hide some: {hidden}"
