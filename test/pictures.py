"""Reads the board from pictures of the built page.

The page tests read the markup, and can't tell if a clue is faint, covered or in the wrong place.
This takes a picture with a thing and one without it. The pixels that plainly differ are its ink, so
the page may be restyled freely, as long as the ink stays where a player would look for it.
"""

import base64
import math

# The least contrast that counts as ink, on WCAG's scale from 1 to 21. Text needs the bold one, and
# so does a thing that's lit, to tell it from one that isn't.
SHAPE_CONTRAST = 2
BOLD_CONTRAST = 3

DECODE = """async (png, left, top, width, height) => {
    const bytes = Uint8Array.from(atob(png), letter => letter.charCodeAt(0))
    const pen = new OffscreenCanvas(width, height).getContext("2d")
    pen.drawImage(await createImageBitmap(new Blob([bytes])), -left, -top)
    const reader = new FileReader()
    reader.readAsDataURL(new Blob([pen.getImageData(0, 0, width, height).data]))
    await new Promise(done => reader.onload = done)
    return reader.result.split(",")[1]
}"""

ADD_STYLE = """rule => {
    window.extraStyle ??= document.head.appendChild(document.createElement("style"))
    extraStyle.textContent = "*, ::before, ::after { transition: none !important }" + rule
}"""

# In high contrast, the browser would put its own color in place of this one.
NO_TEXT = "forced-color-adjust: none; color: transparent"

LINES_OF_TEXT = """selector => all(selector).flatMap(element => {
    const range = new Range()
    range.selectNodeContents(element)
    const lines = [...range.getClientRects()]
    return (lines.length ? lines : [new DOMRect()]).map(it => [it.left, it.top, it.right, it.bottom])
})"""

LINEAR = [it / 255 / 12.92 if it <= 10 else ((it / 255 + 0.055) / 1.055) ** 2.4 for it in range(256)]


class Picture:
    """A part of the window, as it looks with one more rule of CSS. Off the window, it's black."""

    def __init__(self, tab, area, rule=""):
        self.left, self.top = math.floor(area[0]), math.floor(area[1])
        self.width, self.height = math.ceil(area[2]) - self.left, math.ceil(area[3]) - self.top
        tab.run(ADD_STYLE, rule)
        png = tab.call("Page.captureScreenshot", optimizeForSpeed=True)["data"]
        tab.run(ADD_STYLE, "")
        pixels = tab.run(DECODE, png, self.left, self.top, self.width, self.height)
        self.pixels = base64.b64decode(pixels)

    def luminance(self, x, y):
        if not (0 <= x - self.left < self.width and 0 <= y - self.top < self.height):
            return 0
        at = ((y - self.top) * self.width + x - self.left) * 4
        red, green, blue = self.pixels[at : at + 3]
        return 0.2126 * LINEAR[red] + 0.7152 * LINEAR[green] + 0.0722 * LINEAR[blue]


class Scene:
    """An element that has been scrolled to, and whatever is drawn on or near it."""

    def __init__(self, tab, selector):
        tab.scroll_to(selector)
        self.tab, self.selector = tab, selector
        [self.area] = tab.boxes(selector)
        self.picture = Picture(tab, self.area)

    def boxes(self, part):
        return self.tab.boxes(f"{self.selector} {part}")

    def ink(self, part, boxes, contrast=SHAPE_CONTRAST, style="visibility: hidden"):
        """How much of each box the part has inked, from 0 to 1."""
        without = Picture(self.tab, self.area, f"{self.selector} {part} {{ {style} !important }}")
        return self.differences(without, boxes, contrast)

    def differences(self, without, boxes, contrast=SHAPE_CONTRAST):
        """How much of each box is plainly different in another picture, from 0 to 1."""

        def is_inked(x, y):
            darker, lighter = sorted(it.luminance(x, y) + 0.05 for it in [self.picture, without])
            return lighter / darker >= contrast

        def share(box):
            left, top, right, bottom = map(round, box)
            points = [(x, y) for x in range(left, right) for y in range(top, bottom)]
            return sum(is_inked(x, y) for x, y in points) / max(len(points), 1)

        return [share(box) for box in boxes]

    def legible_texts(self, part):
        """The text of each match, once every line of it has been found to be large and plain."""
        selector = f"{self.selector} {part}"
        lines, texts = self.tab.run(LINES_OF_TEXT, selector), self.tab.texts(selector)
        shares = self.ink(part, lines, BOLD_CONTRAST, style=NO_TEXT)
        is_legible = all(line[3] - line[1] >= 11 for line in lines) and min(shares, default=1) > 0.04
        return texts if is_legible else [f"({text} is illegible)" for text in texts]


def spell(shares, least, letter):
    return "".join(letter if share >= least else "." for share in shares)


def read_row(bar, voice):
    """As in the page tests, X is a known hit, x is a hit, a dot is a rest and ? is a blank."""
    beats = bar.boxes(f".{voice} .beat")
    tiles, marks = bar.ink(".tile", beats), bar.ink(".tile::after", beats)
    row = "".join(
        "X" if tile > 0.45 else "x" if mark > 0.1 else "." if mark > 0.005 else "?"
        for tile, mark in zip(tiles, marks)
    )

    # A total belongs to the row that it's level with.
    level = [box for box in bar.boxes(f".{voice} .total b") if beats[0][1] < box[3] < beats[0][3]]
    return " ".join([row] + (bar.legible_texts(f".{voice} .total b") if level else []))


def read_floor(bar):
    taps, knocks = bar.boxes(".dancer .beat"), bar.boxes(".broom .beat")
    gaps = [(tap[0], tap[3], tap[2], knock[1]) for tap, knock in zip(taps, knocks)]
    sparks = spell(bar.ink(".spark", gaps), 0.1, "*")
    rug = spell(bar.ink(".rug", gaps), 0.15, "r")
    return "".join(spark if over == "." else over for spark, over in zip(sparks, rug))


def read_ribbon(bar):
    """Which beats of the reply it leaves from. It has to arrive at the next bar's first four."""
    following = bar.boxes("+ .bar .dancer .beat")
    starts = [(left, end + 1, right, end + 3) for left, _, right, end in bar.boxes(".broom .beat")]
    ends = [(left, top - 3, right, top - 1) for left, top, right, _ in following]
    if not following:
        return None

    # It's half as wide as a row, so anything that covers it shows in one of these strips.
    left, right = starts[0][0], starts[-1][2]
    strips = [(left, y, right, y + 4) for y in range(round(starts[0][1]), round(ends[0][1]) - 2, 4)]
    shares = bar.ink(".ribbon", starts + ends + strips)
    seen, narrowest = spell(shares[:16], 0.5, "v"), min(shares[16:])
    if narrowest < 0.4:
        return f"covered, and only {narrowest:.2f} of a row wide"
    return seen[:8] if seen[8:] == "vvvv...." else f"from {seen[:8]} to {seen[8:]}"


def read_bar(bar):
    return [read_row(bar, "dancer"), read_floor(bar), read_row(bar, "broom"), read_ribbon(bar)]


def restyled(scene, name, others, boxes):
    """How much of each box would look different, in gray, with other classes in place of one."""
    swap = """(from, to) => restyled.forEach(it => {
        it.classList.remove(...from)
        it.classList.add(...to)
    })"""
    scene.tab.run("name => { window.restyled = document.querySelectorAll('.' + name) }", name)
    scene.tab.run(swap, [name], others)
    shares = scene.differences(Picture(scene.tab, scene.area), boxes)
    scene.tab.run(swap, others, [name])
    return shares
