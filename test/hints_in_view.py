#!/usr/bin/env -S python3 -B
"""Follows a Sunday's hints on screens of many sizes, and looks for anything that's out of view.

The first Sunday has the most bars, and a hint within a letter of the longest that's possible.
"""

from browser import expect, open_tab
from player import HINT, PUT_HINT_AWAY, SUNDAY, UNDO, press_hint

# README.md's two smallest screens. Then a larger phone, and low screens of the widths at which the
# layout changes.
SMALLEST = [(667, 320), (360, 640)]
LARGER = [(844, 390), (720, 320), (721, 320), (1040, 320), (1041, 320), (1280, 320)]
LARGER += [(600, 640), (601, 640), (720, 640), (721, 640)]

# Only the hints that suppose something have this many letters.
LONG = 150

# The dock hides whatever is level with it. No click can land on a disabled button, so that only has
# to be inside the window.
OUT_OF_VIEW = """() => {
    const [words] = all(".hint"), [dock] = all(".dock")
    const clues = all(`#bar-${words.textContent.match(/\\d+/)} :is(.beat, .total, .trick)`)
    return [...clues, words, ...all("button", dock)].filter(part => {
        const { left, top, right, bottom } = box(part)
        const floor = dock.contains(part) ? innerHeight : box(dock).top
        return left < 0 || top < 0 || right > innerWidth || bottom > floor
            || (!part.disabled && isCovered(part))
    }).map(nameOf)
}"""


def check_hint(tab, where):
    tab.settle()
    expect(f"out of view {where}, for {tab.texts('.hint')}", tab.run(OUT_OF_VIEW), [])


def ask_from(tab, share):
    """Asks for a hint with the page scrolled this share of the way down."""
    tab.run("it => scrollTo(0, it * (document.body.scrollHeight - innerHeight))", share)
    press_hint(tab)


def check_steps(tab, where, least_letters):
    """Each hint of at least this length is asked for from both ends of the page."""
    tab.visit(SUNDAY)
    while tab.texts(HINT):
        press_hint(tab)
        if len(tab.texts(".hint")[0]) >= least_letters:
            for share in [0, 1]:
                tab.activate(PUT_HINT_AWAY)
                ask_from(tab, share)
                check_hint(tab, where)
        press_hint(tab)


def check_mistakes(tab, where):
    """At least one of two names is wrong, so every bar gets a hint."""
    tab.visit(SUNDAY)
    for bar in range(1, 7):
        for trick in ["echo", "reverse"]:
            tab.click(f"#trick-{bar}-{trick}")
            ask_from(tab, bar % 2)
            check_hint(tab, where)
            tab.click(UNDO)


def check_staying(tab, where):
    """A hint stays in view as the phone is turned, and as the focus goes to each of its buttons."""
    tab.visit(SUNDAY)
    while len("".join(tab.texts(".hint"))) < LONG:
        press_hint(tab)
    for width, height in SMALLEST * 2:
        tab.resize(width, height)
        check_hint(tab, f"once turned to {width} by {height} {where}")
        for button in [HINT, PUT_HINT_AWAY] * 3:
            tab.focus(button)
        check_hint(tab, f"with the focus on its buttons at {width} by {height} {where}")


with open_tab() as tab:
    # Buttons are larger under a finger.
    for has_touch, pointer in [(False, "with a mouse"), (True, "by touch")]:
        tab.set_touch(has_touch)
        for width, height in SMALLEST:
            tab.resize(width, height)
            check_steps(tab, f"at {width} by {height} {pointer}", 0 if has_touch else LONG)
            check_mistakes(tab, f"at {width} by {height} {pointer}")
        check_staying(tab, pointer)

    for width, height in LARGER:
        tab.resize(width, height)
        check_steps(tab, f"at {width} by {height} by touch", LONG)
