#!/usr/bin/env -S python3 -B
"""Checks that the dock leaves half of the window to the board, and can itself be read and used."""

import itertools

from browser import expect, open_tab
from player import HINT, SUNDAY, TUESDAY, WEDNESDAY, solve_by_hints

FONT_SIZES = [16, 23, 32]
WINDOWS = [(320, 180), (320, 256), (320, 640), (455, 216), (601, 400), (740, 180), (1100, 300)]
WINDOWS += [(2100, 180)]

# How far down from the top of the window the board is uncovered, once it's scrolled to there.
BOARD_HEIGHT = """() => {
    const [board] = all(".board")
    scrollBy(0, Math.ceil(box(board).top))
    let y = 0
    while (board.contains(document.elementFromPoint(innerWidth / 2, y))) y++
    return y
}"""

# Each line of the dock's words is scrolled to, as far as a person could scroll it. The tops and the
# bottoms of its letters then have to show.
UNREADABLE = """() => {
    const [dock] = all(".dock"), faults = []
    const texts = document.createTreeWalker(dock, NodeFilter.SHOW_TEXT), range = new Range()
    while (texts.nextNode()) {
        range.selectNodeContents(texts.currentNode)
        for (let at = 0; at < range.getClientRects().length; at++) {
            const line = () => range.getClientRects()[at], parent = texts.currentNode.parentElement
            if (["auto", "scroll"].includes(getComputedStyle(dock).overflowY))
                dock.scrollBy(0, line().top - box(dock).top - 16)
            const strips = [line().top + 3, line().bottom - 3].map(y => stripOf(line(), y))
            if (line().width > 4 && strips.some(it => isCovered(parent, it)))
                faults.push(texts.currentNode.data)
        }
    }

    return faults
}"""

# The focus has to bring each control into view, and the dock's mustn't move the board to do so. A
# button may be taller than the dock, so it's the middle that has to show.
UNREACHABLE = """() => {
    const cells = "#beat-2-broom-1, #trick-3-echo, #beat-1-dancer-8"
    return all(`.dock :is(a, button:enabled), ${cells}`).reverse().filter(control => {
        const before = scrollY
        control.focus()
        const [, middle] = middleOf(box(control))
        return isCovered(control, stripOf(box(control), middle))
            || (control.closest(".dock") && scrollY != before)
    }).map(nameOf)
}"""


def show_advice(tab):
    tab.visit(SUNDAY)


def show_long_hint(tab):
    tab.visit(SUNDAY)
    for _ in range(109):
        tab.press("h")


def show_count_and_clash(tab):
    tab.visit(WEDNESDAY)
    for target in ["#beat-1-dancer-2", "#beat-1-broom-2", "#trick-1-invert"]:
        tab.click(target)
    tab.press("c")


def show_refusal_and_clash(tab):
    show_count_and_clash(tab)
    tab.press("p")
    tab.click("#beat-1-dancer-2")


def show_ending(tab, night=TUESDAY):
    tab.visit(night)
    solve_by_hints(tab)


def show_far_ending(tab):
    """Its link has the number of the next week."""
    show_ending(tab, "?week=1000000000000000000&day=sunday")


def check_every_message(tab):
    shows = [show_advice, show_long_hint, show_count_and_clash, show_refusal_and_clash]
    for show in shows + [show_ending, show_far_ending]:
        tab.set_font_size(16)
        tab.resize(1280, 800)
        show(tab)
        for has_touch, font_size in itertools.product([False, True], FONT_SIZES):
            tab.set_touch(has_touch)
            tab.set_font_size(font_size)
            for width, height in WINDOWS:
                tab.resize(width, height)
                tab.settle()
                pointer = "by touch" if has_touch else "with a mouse"
                size = f"font size {font_size}, {width} by {height}"
                where = f"for {show.__name__} at {size} {pointer}"
                check_board_height(tab, height, where)
                expect(f"words that can't be read {where}", tab.run(UNREADABLE), [])
                expect(f"controls that can't be reached {where}", tab.run(UNREACHABLE), [])
        tab.set_touch(False)


def check_board_height(tab, height, where):
    shown = tab.run(BOARD_HEIGHT)
    expect(f"that {shown} px of board is half of the window {where}", shown >= height / 2, True)


def check_long_hint(tab):
    tab.set_font_size(16)
    tab.resize(320, 256)
    show_long_hint(tab)
    [hint] = tab.texts(".hint")
    expect("how the hint begins", hint[:41], "Bar 1: suppose the dancer taps on beat 1.")
    expect("how it ends", hint[-30:], "So the dancer rests on beat 1.")
    tab.settle()
    expect("what's hidden of bar 1", tab.covered("#bar-1 :is(.beat, .floor)"), [])
    for height in [180, 256]:
        tab.resize(320, height)
        check_board_height(tab, height, f"at 320 by {height}")

    tab.click(HINT)
    expect("that the rest is filled in", len(tab.texts("#beat-1-dancer-1[data-mark=no]")), 1)


with open_tab() as tab:
    check_every_message(tab)
    check_long_hint(tab)
