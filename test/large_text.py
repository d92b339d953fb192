#!/usr/bin/env -S python3 -B
"""Enlarges the browser's font, and checks that the board can still be read and marked."""

import random

from browser import expect, open_tab
from pictures import Scene, read_bar
from player import MONDAY, PENCIL, SUNDAY, THURSDAY
from sights import check_cards, check_clues, check_marks

WIDTHS = [320, 360, 601, 667, 768, 1041, 1100, 1280, 1440]

# The widths at which the style sheets change the layout, in pixels at this font size.
TURNING_POINTS = """fontSize => [...document.styleSheets].flatMap(sheet => [...sheet.cssRules])
    .flatMap(rule => [...(rule.conditionText ?? "").matchAll(/width[^\\d]*([\\d.]+)(px|r?em)/g)])
    .map(([, number, unit]) => Math.floor(number * (unit == "px" ? 1 : fontSize)))"""

# Each of these returns the names of whatever has one kind of fault.
TOO_WIDE = """() => all("html").filter(it => it.scrollWidth > it.clientWidth).map(_ => "the page")"""

NARROW_CELLS = """() => all(".beat, .trick").filter(it => box(it).width < 24).map(nameOf)"""

OVERLAPPING_CELLS = """() => {
    const cells = all(".beat, .trick"), boxes = cells.map(box)
    return cells.filter((_, at) => boxes.slice(0, at).some(it => overlap(it, boxes[at]))).map(nameOf)
}"""

CELLS_ON_RIBBONS = """() => {
    const cells = all(".beat, .trick"), ribbons = all(".drop").map(box)
    return cells.filter(cell => ribbons.some(it => overlap(it, box(cell)))).map(nameOf)
}"""

COVERED_CELLS = """() => all(".beat, .trick").filter(cell => {
    scrollBy(0, box(cell).top - 2)
    return isCovered(cell)
}).map(nameOf)"""

SPILLED_WORDS = """() => all("button, nav a").filter(control => {
    const { left, top, right, bottom } = box(control)
    return wordsIn(control)
        .some(it => it.left < left || it.right > right || it.top < top || it.bottom > bottom)
}).map(nameOf)"""

# A total is level with its row, inside the page and clear of every cell.
STRAY_TOTALS = """() => {
    const cells = all(".beat, .trick").map(box), width = document.documentElement.clientWidth
    const isAstray = words => words.right > width || cells.some(cell => overlap(cell, words))
    return all(".total").filter(total => {
        const [row] = all(".beats", total.parentElement).map(box), [, y] = middleOf(box(total))
        return y < row.top || y > row.bottom || wordsIn(total).some(isAstray)
    }).map(nameOf)
}"""

# Each drawing is as wide as its two rows, and comes within a quarter of a beat of both.
STRAY_DRAWINGS = """() => all(".bar").flatMap(bar => {
    const [taps, knocks] = all(".beats", bar).map(box)
    const next = bar.nextElementSibling?.querySelector(".beats")
    const spans = [[".floor", taps, knocks], ...next ? [[".ribbon", knocks, box(next)]] : []]
    return spans.filter(([part, above, below]) => {
        const { left, top, right, bottom } = box(bar.querySelector(part))
        return [left - above.left, right - below.right].some(it => Math.abs(it) > 1)
            || [top - above.bottom, below.top - bottom].some(it => it < -1 || it > taps.width / 32)
    }).map(([part]) => `${bar.id} ${part}`)
})"""

CHECKS = {
    "what's wider than the window": TOO_WIDE,
    "cells under 24 px wide": NARROW_CELLS,
    "cells that overlap another": OVERLAPPING_CELLS,
    "cells that cover a ribbon": CELLS_ON_RIBBONS,
    "controls whose words spill out": SPILLED_WORDS,
    "totals that are out of place": STRAY_TOTALS,
    "drawings that are out of line": STRAY_DRAWINGS,
    "cells that a click could miss": COVERED_CELLS,
}

MARKS = """() => Object.fromEntries(all("[data-mark]").map(it => [it.id, it.dataset.mark]))"""


def check_monday(tab):
    tab.set_font_size(24)
    tab.resize(1100, 700)
    tab.visit(MONDAY)
    before = tab.run(MARKS)
    bar = Scene(tab, "#bar-1")
    expect("Monday's first bar", read_bar(bar), ["X??X???? 4", ".*......", "??X????X", "....vvvv"])
    expect("its total", bar.legible_texts(".total"), ["4 taps"])

    tab.click("#beat-1-dancer-2")
    expect("the marks after a click", tab.run(MARKS), before | {"beat-1-dancer-2": "yes"})
    expect("the message", tab.texts(".message"), ["0 of 2 tricks named. Nothing clashes so far."])


def check_sizes(tab, what, sizes):
    for font_size, width in sizes:
        tab.set_font_size(font_size)
        tab.resize(width, 700)
        tab.settle()
        for fault, find in CHECKS.items():
            where = f"for {what} at font size {font_size}, {width} wide"
            expect(f"{fault} {where}", tab.run(find)[:5], [])


def draw_sizes(tab, font_sizes, rng):
    """For each font size, the narrowest window, one at random, and both sides of every change."""
    for font_size in font_sizes:
        turns = [it + step for it in tab.run(TURNING_POINTS, font_size) for step in [-1, 0, 1]]
        for width in sorted({320, rng.randrange(320, 2000), *turns}):
            if width >= 320:
                yield font_size, width


def check_layouts(tab):
    rng = random.Random(1)
    tab.visit(SUNDAY)
    expect("how many beats there are", len(tab.texts(".beat")), 96)
    check_sizes(tab, "Sunday", [(size, width) for size in [20, 24, 32] for width in WIDTHS])

    # Thursday has totals of knocks, which are wider than those of taps.
    tab.visit(THURSDAY)
    check_sizes(tab, "Thursday", [(size, 320) for size in range(16, 33)])

    # A name is bold in ink and slanted in pencil, and the guess wears a badge.
    tab.visit(SUNDAY)
    for bar, trick in [(2, "reverse"), (3, "stretch"), (6, "reverse")]:
        tab.click(f"#trick-{bar}-{trick}")
    for target in [PENCIL, "#beat-1-broom-2", "#trick-1-reverse"]:
        tab.click(target)
    check_sizes(tab, "a try", draw_sizes(tab, [16, 19, 24, 32], rng))
    tab.set_touch(True)
    check_sizes(tab, "a try by touch", [(size, width) for size in [20, 32] for width in WIDTHS])
    tab.set_touch(False)


def check_pictures(tab):
    """The window is tall, since each picture has to hold a whole bar."""
    for font_size, width in [(32, 320), (24, 667)]:
        tab.set_font_size(font_size)
        tab.resize(width, 1800)
        tab.visit(SUNDAY)
        for check in [check_clues, check_marks, check_cards]:
            check(tab, f"at font size {font_size}, {width} wide")


with open_tab() as tab:
    for check in [check_layouts, check_monday, check_pictures]:
        check(tab)
