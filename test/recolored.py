#!/usr/bin/env -S python3 -B
"""Makes visible.py's checks where the browser picks the colors: in high contrast, and on paper."""

from browser import open_tab
from player import SUNDAY
from sights import PENCIL_MARKS, check_cards, check_clues, check_pencil, check_screen, open_try

# A printer leaves backgrounds out unless a page asks for them, but a screenshot doesn't.
SAVE_INK = """() => {
    for (const element of all("*"))
        element.toggleAttribute("saves-ink", getComputedStyle(element).printColorAdjust != "exact")
    document.head.appendChild(document.createElement("style")).textContent =
        "[saves-ink], [saves-ink]::after { background: none !important; transition: none }"
        + ":root[saves-ink] { background: white !important }"
}"""

with open_tab() as tab:
    for scheme, width, height in [("light", 768, 1024), ("dark", 360, 740)]:
        tab.resize(width, height)
        features = [("forced-colors", "active"), ("prefers-color-scheme", scheme)]
        features = [{"name": name, "value": value} for name, value in features]
        tab.call("Emulation.setEmulatedMedia", features=features)
        check_screen(tab, f"in {scheme} high contrast")

    tab.resize(740, 1000)
    tab.call("Emulation.setEmulatedMedia", media="print")
    tab.visit(SUNDAY)
    tab.run(SAVE_INK)
    for check in [check_clues, check_cards]:
        check(tab, "on paper")

    open_try(tab, PENCIL_MARKS[0])
    tab.run(SAVE_INK)
    check_pencil(tab, "on paper")
