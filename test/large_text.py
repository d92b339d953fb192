#!/usr/bin/env -S python3 -B
"""Enlarges the browser's font, and checks that the board can still be read and marked."""

from browser import expect, open_tab
from visible import Scene, read_floor, read_ribbon, read_row

MARKS = """() => Object.fromEntries(
    [...document.querySelectorAll("[data-mark]")].map(cell => [cell.id, cell.dataset.mark]))"""


def check_monday(tab):
    tab.set_font_size(24)
    tab.resize(1100, 700)
    tab.visit("?week=1&day=monday")
    before = tab.run(MARKS)
    bar = Scene(tab, "#bar-1")
    seen = [read_row(bar, "dancer"), read_floor(bar), read_row(bar, "broom"), read_ribbon(bar)]
    expect("Monday's first bar", seen, ["X??X???? 4", ".*......", "??X????X", "....vvvv"])
    expect("its total", bar.legible_texts(".total"), ["4 taps"])

    tab.click("#beat-1-dancer-2")
    expect("the marks after a click", tab.run(MARKS), before | {"beat-1-dancer-2": "yes"})
    expect("the message", tab.texts(".message"), ["0 of 2 tricks named. Nothing clashes so far."])


with open_tab() as tab:
    check_monday(tab)
