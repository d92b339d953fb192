"""The nights, buttons and moves that the scripts share."""

from browser import button

MONDAY = "?week=1&day=monday"
TUESDAY = "?week=1&day=tuesday"
WEDNESDAY = "?week=1&day=wednesday"
THURSDAY = "?week=1&day=thursday"
SUNDAY = "?week=1&day=sunday"

# Its name changes as a hint is shown and followed.
HINT = ".hint-button"

PUT_HINT_AWAY = button("Put the hint away")
PENCIL = button("Pencil")
UNDO = button("Undo")


def press_hint(tab):
    tab.activate(HINT)


def solve_by_hints(tab):
    while tab.texts(HINT):
        press_hint(tab)
