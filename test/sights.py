"""What has to be seen in pictures of the page, whatever its size, colors or font."""

from browser import expect
from pictures import BOLD_CONTRAST, Scene, read_bar, read_row, restyled, spell
from player import HINT, MONDAY, PENCIL, PUT_HINT_AWAY, SUNDAY, press_hint, solve_by_hints

# The first Sunday, which has every kind of clue. setter.tests pins the same puzzle. Each bar has
# its taps, its floor, its knocks and where its ribbon starts. An X is a known hit.
SUNDAY_CLUES = [
    ["???????X 3", "..*.....", "????????", "....vvvv"],
    ["???????? 3", "........", "????X??X", "vvvv...."],
    ["?????X?? 4", "rrrrrrrr", "????????", "....vvvv"],
    ["???????? 5", ".**.....", "????????", "....vvvv"],
    ["????X??? 3", "rrrrrrrr", "???????X", "vvvv...."],
    ["???????? 3", "...**...", "X???????", None],
]

# A hit, a rest, a name and a cross, and the button that marks each.
PENCIL_MARKS = [("#beat-1-dancer-3", "left"), ("#beat-1-broom-2", "right")]
PENCIL_MARKS += [("#trick-1-reverse", "left"), ("#trick-1-echo", "right")]

TRICK_NAMES = ["Echo", "Reverse", "Invert", "Stretch"]


def check_clues(tab, where):
    for number, expected in enumerate(SUNDAY_CLUES, 1):
        expect(f"bar {number} {where}", read_bar(Scene(tab, f"#bar-{number}")), expected)


def check_marks(tab, where):
    tab.click("#beat-1-dancer-2")
    tab.click("#beat-1-dancer-4", button="right")
    tab.click("#beat-1-dancer-5")
    tab.click("#beat-1-broom-3")
    tab.click("#trick-1-stretch")
    tab.click(HINT)
    hint = "Bar 1: the dancer's beat 5 isn't a tap."
    expect(f"a hint {where}", Scene(tab, ".dock").legible_texts(".message p"), [hint])

    tab.click(PUT_HINT_AWAY)
    bar = Scene(tab, "#bar-1")
    rows = [read_row(bar, "dancer"), read_row(bar, "broom")]
    expect(f"the player's marks {where}", rows, ["?x?.x??X 3", "??x?????"])
    expect(f"the tricks {where}", bar.legible_texts(".trick span"), TRICK_NAMES)
    lit = spell(bar.ink(".trick", bar.boxes(".trick"), BOLD_CONTRAST), 0.5, "x")
    expect(f"the trick that's named {where}", lit, "...x")


def check_cards(tab, where):
    replies = {
        "echo": ".xx.x...", "reverse": "x...x.xx", "invert": "..x.xxx.", "stretch": "x.x...x."
    }
    for name, reply in replies.items():
        card = Scene(tab, f"aside .trick-card.{name}")
        rows = spell(card.ink(".hit", card.boxes(".diagram rect"), BOLD_CONTRAST), 0.5, "x")
        expect(f"the example of {name} {where}", rows, "xx.x...x" + reply)

        # trick_cards.tests checks what the words are.
        [rule] = tab.texts(f"{card.selector} .rule")
        expect(f"the rule of {name} {where}", card.legible_texts(".rule"), [rule])


def check_supposed_marks(tab, where):
    """Each kind of mark has to look different when a hint only supposes it."""
    tab.visit(SUNDAY)
    cells, marks = ["beat", "trick"], ["yes", "no"]
    kinds = [f".{cell}.supposed[data-mark={mark}]" for cell in cells for mark in marks]
    while not all(tab.texts(f"#bar-1 {kind}") for kind in kinds):
        press_hint(tab)
    bar = Scene(tab, "#bar-1")
    boxes = [bar.boxes(kind)[0] for kind in kinds]
    shares = restyled(bar, "supposed", [], boxes)
    alike = [kind for kind, share in zip(kinds, shares) if share < 0.005]
    expect(f"supposed marks that look like the player's {where}", alike, [])


def open_try(tab, guess):
    """Bar 1 gets each kind of mark in pencil."""
    tab.visit(SUNDAY)
    tab.activate(PENCIL)
    marks = [guess] + [it for it in PENCIL_MARKS if it != guess]
    for target, button in marks:
        tab.click(target, button)


def check_pencil(tab, where):
    """Pencil has to look unlike ink, known hits and supposed marks, and the guess to stand out."""
    bar = Scene(tab, "#bar-1")
    boxes = [tab.boxes(target)[0] for target, _ in PENCIL_MARKS]
    is_guess = [bool(tab.texts(f"{target}.guess")) for target, _ in PENCIL_MARKS]
    shares = restyled(bar, "guess", [], boxes)
    expect(f"the guess {where}, in {shares}", [share > 0.1 for share in shares], is_guess)

    for others in [[], ["supposed"], ["printed"]]:
        shares = restyled(bar, "pencil", others, boxes)
        alike = [target for (target, _), share in zip(PENCIL_MARKS, shares) if share < 0.03]
        expect(f"pencil that looks like {others or 'ink'} {where}, in {shares}", alike, [])

    expect(f"the tricks in pencil {where}", bar.legible_texts(".trick span"), TRICK_NAMES)
    tag = Scene(tab, ".board .tag")
    expect(f"the try's tag {where}", tag.legible_texts(""), ["A try is open"])


def check_tries(tab, where):
    for guess in PENCIL_MARKS[1:3]:
        open_try(tab, guess)
        check_pencil(tab, where)


def check_windows(tab, where):
    tab.visit(MONDAY)
    solve_by_hints(tab)
    week = Scene(tab, ".days")
    lit = spell(week.ink(".window", week.boxes(".window"), BOLD_CONTRAST), 0.5, "x")
    expect(f"the night that's solved {where}", lit, "x......")


def check_screen(tab, where):
    tab.visit(SUNDAY)
    for check in [check_clues, check_marks, check_cards, check_supposed_marks, check_windows]:
        check(tab, where)
    check_tries(tab, where)
