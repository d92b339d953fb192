#!/usr/bin/env -S python3 -B
"""Checks that the dock leaves half of the window to the board, and can itself be read and used."""

from browser import expect, open_tab

SUNDAY = "?week=1&day=sunday"

# How far down from the top of the window the board is uncovered, once it's scrolled to there.
BOARD_HEIGHT = """() => {
    const board = document.querySelector(".board")
    scrollBy(0, Math.ceil(board.getBoundingClientRect().top))
    let y = 0
    while (board.contains(document.elementFromPoint(innerWidth / 2, y))) y++
    return y
}"""

# The matches that are off the window, or have something over their top, middle or bottom.
HIDDEN = """selector => [...document.querySelectorAll(selector)].filter(part => {
    const { left, top, right, bottom } = part.getBoundingClientRect()
    const found = [top + 1, (top + bottom) / 2, bottom - 1]
        .map(y => document.elementFromPoint((left + right) / 2, y))
    return !found.every(it => part.contains(it))
}).map(part => part.id || part.ariaLabel || part.textContent)"""


def check_long_hint(tab):
    tab.resize(320, 256)
    tab.visit(SUNDAY)
    for _ in range(109):
        tab.press("h")
    [hint] = tab.texts(".hint")
    expect("how the hint begins", hint[:41], "Bar 1: suppose the dancer taps on beat 1.")
    expect("how it ends", hint[-30:], "So the dancer rests on beat 1.")
    for height in [180, 256]:
        tab.resize(320, height)
        shown = tab.run(BOARD_HEIGHT)
        expect(f"that {shown} px of board is half of {height}", shown >= height / 2, True)
    expect("what's hidden of bar 1", tab.run(HIDDEN, "#bar-1 :is(.beat, .floor)"), [])

    tab.click(".hint-button")
    expect("that the rest is filled in", len(tab.texts("#beat-1-dancer-1[data-mark=no]")), 1)


with open_tab() as tab:
    check_long_hint(tab)
