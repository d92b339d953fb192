#!/usr/bin/env -S python3 -B
"""Watches the page's status line for new words, which is what makes a screen reader speak."""

import random

from browser import button, expect, open_tab
from player import MONDAY, PENCIL, UNDO

CHECK = button("Check")

WATCH = """() => {
    const status = document.querySelector("[role=status]")
    window.announced = []
    new MutationObserver(changes => {
        if (changes.some(it => it.addedNodes.length || it.type == "characterData"))
            announced.push(status.textContent)
    }).observe(status, { subtree: true, childList: true, characterData: true })
}"""


def watch_monday(tab):
    tab.visit(MONDAY)
    tab.run(WATCH)


def announced(tab):
    """What has been announced since the last call."""
    tab.settle()
    return tab.run("() => announced.splice(0)")


def check_second_check(tab):
    watch_monday(tab)
    tab.click("#beat-1-dancer-7", button="right")
    announced(tab)
    for press in [1, 2, 3]:
        tab.press("c")
        expect(f"what check {press} announces", announced(tab), ["1 mark is wrong."])
        shown = tab.run("() => document.body.innerText")
        expect("how often the page says it", shown.count("1 mark is wrong."), 1)

    tab.click(UNDO)
    expect("what's left after one Undo", tab.texts(".count, [data-mark=no]"), [])


def check_at_random(tab):
    """Whatever came before, a check is announced once, and an idle key or click never is."""
    watch_monday(tab)
    rng = random.Random(1)
    cells = ["#beat-1-dancer-1", "#beat-1-dancer-2", "#beat-1-broom-6", "#trick-1-invert"]
    moves = ["c", CHECK] * 4 + ["h", "p", "d", "d", "m"] + cells
    for turn in range(200):
        move, before, can_check = rng.choice(moves), tab.texts(".message"), tab.texts(PENCIL)
        if move not in cells + [CHECK]:
            tab.press(move)
        elif tab.texts(move):
            tab.click(move)
        spoken, after = announced(tab), tab.texts(".message")
        is_check = can_check and move in ["c", CHECK]
        opens_or_ends_try = tab.texts(PENCIL) != can_check
        expected = after if is_check or opens_or_ends_try or after != before else []
        expect(f"what {move} announces on turn {turn}, after {before}", spoken, expected)


with open_tab() as tab:
    check_at_random(tab)
    check_second_check(tab)
