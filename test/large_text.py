#!/usr/bin/env -S python3 -B
"""Enlarges the browser's font, and checks that the board can still be read and marked."""

import random

from browser import expect, open_tab
from pictures import Scene, read_bar
from player import MONDAY, PENCIL, SUNDAY, THURSDAY
from sights import check_cards, check_clues, check_marks

WIDTHS = [320, 360, 601, 667, 768, 1041, 1100, 1280, 1440]

# The widths at which the style sheets change the layout, in pixels at this font size.
TURNING_POINTS = """fontSize => [...document.styleSheets].flatMap(sheet => [...sheet.cssRules])
    .flatMap(rule => [...(rule.conditionText ?? "").matchAll(/width[^\\d]*([\\d.]+)(px|r?em)/g)])
    .map(([, number, unit]) => Math.floor(number * (unit == "px" ? 1 : fontSize)))"""

FAULTS = """() => {
    const faults = [], all = (selector, root = document) => [...root.querySelectorAll(selector)]
    const box = it => it.getBoundingClientRect()
    const middle = it => [(box(it).left + box(it).right) / 2, (box(it).top + box(it).bottom) / 2]
    const name = it => it.id || it.ariaLabel || it.textContent
    const overlap = (a, b) => Math.min(a.right, b.right) - Math.max(a.left, b.left) > 0.1
        && Math.min(a.bottom, b.bottom) - Math.max(a.top, b.top) > 0.1
    const words = it => [it, ...all("*", it)].flatMap(parent => [...parent.childNodes])
        .filter(node => node.nodeType == Node.TEXT_NODE && node.data.trim())
        .flatMap(node => {
            const range = new Range()
            range.selectNodeContents(node)
            return [...range.getClientRects()]
        })

    const page = document.documentElement, cells = all(".beat, .trick"), boxes = cells.map(box)
    if (page.scrollWidth > page.clientWidth) faults.push("the page is wider than the window")
    cells.forEach((cell, at) => {
        if (boxes[at].width < 24) faults.push(`${name(cell)} is ${boxes[at].width} px wide`)
        if (boxes.slice(0, at).some(it => overlap(it, boxes[at])))
            faults.push(`${name(cell)} overlaps another`)
        if (all(".drop").some(it => overlap(box(it), boxes[at])))
            faults.push(`${name(cell)} covers a ribbon`)
    })

    for (const control of all("button, nav a")) {
        const { left, top, right, bottom } = box(control)
        const spills = it => it.left < left || it.right > right || it.top < top || it.bottom > bottom
        if (words(control).some(spills)) faults.push(`the words of ${name(control)} spill out`)
    }

    for (const total of all(".total")) {
        const row = box(total.parentElement.querySelector(".beats")), y = middle(total)[1]
        const isAstray = it => it.right > page.clientWidth || boxes.some(cell => overlap(cell, it))
        if (y < row.top || y > row.bottom || words(total).some(isAstray))
            faults.push(`the total of ${name(total)} is out of place`)
    }

    // Each drawing is as wide as its two rows, and comes within a quarter of a beat of both.
    for (const bar of all(".bar")) {
        const [taps, knocks] = all(".beats", bar).map(box)
        const next = bar.nextElementSibling?.querySelector(".beats")
        const spans = [[".floor", taps, knocks], ...next ? [[".ribbon", knocks, box(next)]] : []]
        for (const [part, above, below] of spans) {
            const { left, top, right, bottom } = box(bar.querySelector(part))
            const isOff = [left - above.left, right - below.right].some(it => Math.abs(it) > 1)
                || [top - above.bottom, below.top - bottom].some(it => it < -1 || it > taps.width / 32)
            if (isOff) faults.push(`${bar.id}'s ${part} is out of line`)
        }
    }

    // A click on a cell's middle, or just inside any of its edges, has to land on that cell.
    for (const cell of cells) {
        scrollBy(0, box(cell).top - 2)
        const { left, top, right, bottom } = box(cell), [x, y] = middle(cell)
        const points = [[x, y], [left + 1, y], [right - 1, y], [x, top + 1], [x, bottom - 1]]
        if (points.some(it => !cell.contains(document.elementFromPoint(...it))))
            faults.push(`${name(cell)} is covered`)
    }

    return faults
}"""

MARKS = """() => Object.fromEntries(all("[data-mark]").map(it => [it.id, it.dataset.mark]))"""


def check_monday(tab):
    tab.set_font_size(24)
    tab.resize(1100, 700)
    tab.visit(MONDAY)
    before = tab.run(MARKS)
    bar = Scene(tab, "#bar-1")
    expect("Monday's first bar", read_bar(bar), ["X??X???? 4", ".*......", "??X????X", "....vvvv"])
    expect("its total", bar.legible_texts(".total"), ["4 taps"])

    tab.click("#beat-1-dancer-2")
    expect("the marks after a click", tab.run(MARKS), before | {"beat-1-dancer-2": "yes"})
    expect("the message", tab.texts(".message"), ["0 of 2 tricks named. Nothing clashes so far."])


def check_sizes(tab, what, sizes):
    for font_size, width in sizes:
        tab.set_font_size(font_size)
        tab.resize(width, 700)
        tab.settle()
        expect(f"{what} at font size {font_size}, {width} wide", tab.run(FAULTS)[:5], [])


def draw_sizes(tab, font_sizes, rng):
    """For each font size, the narrowest window, one at random, and both sides of every change."""
    for font_size in font_sizes:
        turns = [it + step for it in tab.run(TURNING_POINTS, font_size) for step in [-1, 0, 1]]
        for width in sorted({320, rng.randrange(320, 2000), *turns}):
            if width >= 320:
                yield font_size, width


def check_layouts(tab):
    rng = random.Random(1)
    tab.visit(SUNDAY)
    expect("how many beats there are", len(tab.texts(".beat")), 96)
    check_sizes(tab, "Sunday", [(size, width) for size in [20, 24, 32] for width in WIDTHS])

    # Thursday has totals of knocks, which are wider than those of taps.
    tab.visit(THURSDAY)
    check_sizes(tab, "Thursday", [(size, 320) for size in range(16, 33)])

    # A name is bold in ink and slanted in pencil, and the guess wears a badge.
    tab.visit(SUNDAY)
    for bar, trick in [(2, "reverse"), (3, "stretch"), (6, "reverse")]:
        tab.click(f"#trick-{bar}-{trick}")
    for target in [PENCIL, "#beat-1-broom-2", "#trick-1-reverse"]:
        tab.click(target)
    check_sizes(tab, "a try", draw_sizes(tab, [16, 19, 24, 32], rng))
    tab.set_touch(True)
    check_sizes(tab, "a try by touch", [(size, width) for size in [20, 32] for width in WIDTHS])
    tab.set_touch(False)


def check_pictures(tab):
    """The window is tall, since each picture has to hold a whole bar."""
    for font_size, width in [(32, 320), (24, 667)]:
        tab.set_font_size(font_size)
        tab.resize(width, 1800)
        tab.visit(SUNDAY)
        for check in [check_clues, check_marks, check_cards]:
            check(tab, f"at font size {font_size}, {width} wide")


with open_tab() as tab:
    for check in [check_layouts, check_monday, check_pictures]:
        check(tab)
