"""Opens the built site in a real Chromium, for the scripts beside this file.

Stet's page tests can't see the screen's pixels or hear its speakers, and these scripts can. This
talks to Chromium by its DevTools protocol, and needs only Python's own library.
"""

import contextlib
import functools
import http.server
import json
import os
import shutil
import signal
import subprocess
import sys
import tempfile
import threading
import time

# A script that takes this many seconds has hung.
TIME_LIMIT = 300

# Any function that's run in the page can call these. A target is a CSS selector, or what `button`
# returns.
HELPERS = """
    const all = (target, root = document) => target.button
        ? all("button", root).filter(it => (it.ariaLabel ?? it.textContent) == target.button)
        : [...root.querySelectorAll(target)]
    const box = element => element.getBoundingClientRect()
    const nameOf = element => element.id || element.ariaLabel || element.textContent
    const middleOf = area => [(area.left + area.right) / 2, (area.top + area.bottom) / 2]

    // Whether a click would miss the element, at the middle of the area or just inside any of its
    // edges. That's so if something else is on top there, or if it's off the window.
    const isCovered = (element, area = box(element)) => {
        const { left, top, right, bottom } = area, [x, y] = middleOf(area)
        return [[x, y], [left + 1, y], [right - 1, y], [x, top + 1], [x, bottom - 1]]
            .some(point => !element.contains(document.elementFromPoint(...point)))
    }

    const overlap = (a, b) => Math.min(a.right, b.right) - Math.max(a.left, b.left) > 0.1
        && Math.min(a.bottom, b.bottom) - Math.max(a.top, b.top) > 0.1

    // The box of each line of text that's in the element.
    const wordsIn = element => [element, ...all("*", element)].flatMap(it => [...it.childNodes])
        .filter(node => node.nodeType == Node.TEXT_NODE && node.data.trim())
        .flatMap(node => {
            const range = new Range()
            range.selectNodeContents(node)
            return [...range.getClientRects()]
        })

    // The part of an area that's level with y. It stops a pixel short at each end, since a point is
    // rounded and could land on the next word.
    const stripOf = (area, y) =>
        ({ left: area.left + 1, right: area.right - 1, top: y - 1, bottom: y + 1 })
"""


def button(name):
    """The target for a button, by the name that a person would know it by."""
    return {"button": name}


class Tab:
    def __init__(self, commands, replies, origin):
        self.commands, self.replies, self.origin = commands, replies, origin
        self.unread, self.last_id, self.session = b"", 0, {}
        target = self.call("Target.createTarget", url="about:blank")
        self.session = self.call("Target.attachToTarget", flatten=True, **target)

    def call(self, method, **params):
        self.last_id += 1
        command = {"id": self.last_id, "method": method, "params": params, **self.session}
        self.commands.write(json.dumps(command).encode() + b"\0")
        self.commands.flush()
        while (reply := self.next_message()).get("id") != self.last_id:
            pass
        if "error" in reply:
            sys.exit(f"{method} failed: {reply['error']}")
        return reply["result"]

    def next_message(self):
        while b"\0" not in self.unread:
            self.unread += self.replies.read1(1 << 20) or sys.exit("Chromium has stopped.")
        message, self.unread = self.unread.split(b"\0", 1)
        return json.loads(message)

    def run(self, function, *arguments):
        """Calls a JavaScript function in the page, and waits for its result."""
        expression = f"{{ {HELPERS}; ({function})(...{json.dumps(arguments)}) }}"
        reply = self.call(
            "Runtime.evaluate", expression=expression, awaitPromise=True, returnByValue=True
        )
        if "exceptionDetails" in reply:
            sys.exit(f"{function} failed: {reply['result'].get('description')}")
        return reply["result"].get("value")

    def resize(self, width, height):
        self.call(
            "Emulation.setDeviceMetricsOverride",
            width=width, height=height, deviceScaleFactor=1, mobile=False,
        )

    def set_font_size(self, pixels):
        """This is the browser's own setting, which is 16 by default. It leaves the zoom alone."""
        self.call("Page.setFontSizes", fontSizes={"standard": pixels})

    def set_touch(self, has_touch):
        self.call("Emulation.setTouchEmulationEnabled", enabled=has_touch)

    def visit(self, query):
        """Opens a night with no marks on it."""
        self.call("Storage.clearDataForOrigin", origin=self.origin, storageTypes="local_storage")
        self.call("Page.navigate", url=f"{self.origin}/{query}")
        wait_until("the board is drawn", lambda: self.texts(".bar"))

    def texts(self, target):
        return self.run("target => all(target).map(it => it.textContent)", target)

    def boxes(self, target):
        """Each match's left, top, right and bottom in the window."""
        edges = "it => [it.left, it.top, it.right, it.bottom]"
        return self.run(f"target => all(target).map(box).map({edges})", target)

    def covered(self, target):
        """The names of the matches that are off the window or under something."""
        return self.run("target => all(target).filter(it => isCovered(it)).map(nameOf)", target)

    def settle(self):
        """Waits until the page has been drawn."""
        self.run("() => new Promise(it => requestAnimationFrame(() => requestAnimationFrame(it)))")

    def scroll_to(self, target):
        self.run("target => all(target)[0].scrollIntoView({block: 'center'})", target)

    def focus(self, target):
        self.run("target => all(target)[0].focus()", target)

    def activate(self, target):
        """Presses a button without scrolling to it, or moving the pointer or the focus."""
        self.run("target => all(target)[0].click()", target)

    def click(self, target, button="left"):
        """Clicks with the mouse, which a browser takes as leave to make a sound."""
        self.scroll_to(target)
        [(left, top, right, bottom)] = self.boxes(target)
        for kind in ["mousePressed", "mouseReleased"]:
            self.call(
                "Input.dispatchMouseEvent",
                type=kind, x=(left + right) / 2, y=(top + bottom) / 2, button=button, clickCount=1,
            )
        self.run("() => new Promise(requestAnimationFrame)")

    def press(self, letter):
        for kind in ["keyDown", "keyUp"]:
            self.call("Input.dispatchKeyEvent", type=kind, key=letter, code=f"Key{letter.upper()}")


def wait_until(what, is_so, seconds=60):
    deadline = time.monotonic() + seconds
    while not is_so():
        if time.monotonic() > deadline:
            sys.exit(f"FAILED: gave up waiting until {what}.")
        time.sleep(0.05)


def expect(what, found, expected):
    if found != expected:
        sys.exit(f"FAILED: {what}\n     found: {found}\n  expected: {expected}")


class QuietHandler(http.server.SimpleHTTPRequestHandler):
    def log_message(self, *_):
        pass


@contextlib.contextmanager
def serve(folder):
    handler = functools.partial(QuietHandler, directory=folder)
    with http.server.ThreadingHTTPServer(("127.0.0.1", 0), handler) as server:
        threading.Thread(target=server.serve_forever, daemon=True).start()
        yield f"http://127.0.0.1:{server.server_port}"


def find_chromium():
    names = [os.environ.get("CHROME_PATH"), os.environ.get("CHROME")]
    names += ["chromium", "chromium-browser", "google-chrome", "chrome-headless-shell"]
    found = [shutil.which(name) for name in names if name]
    return next(filter(None, found), None) or sys.exit("Put Chromium on PATH, or set CHROME_PATH.")


@contextlib.contextmanager
def open_tab():
    signal.signal(signal.SIGALRM, lambda *_: sys.exit("FAILED: the script ran out of time."))
    signal.alarm(TIME_LIMIT)
    with (
        serve(os.environ["SITE"]) as origin,
        tempfile.TemporaryDirectory(ignore_cleanup_errors=True) as profile,
    ):
        flags = ["--headless", "--remote-debugging-pipe", f"--user-data-dir={profile}"]
        flags += ["--disable-background-networking", "--force-color-profile=srgb"]
        flags += ["--autoplay-policy=document-user-activation-required"]
        # Chromium won't start its own sandbox as root.
        flags += ["--no-sandbox"] if os.geteuid() == 0 else []

        # It reads commands from descriptor 3, and replies on 4.
        launch = ["sh", "-c", 'exec "$@" 3<&0 4>&1 </dev/null >/dev/null 2>&1', "sh"]
        chromium = subprocess.Popen(
            launch + [find_chromium()] + flags, stdin=subprocess.PIPE, stdout=subprocess.PIPE
        )
        try:
            yield Tab(chromium.stdin, chromium.stdout, origin)
        finally:
            chromium.terminate()
            chromium.wait()
