#!/usr/bin/env -S python3 -B
"""Records what the built page sends to the speakers, and reads the rhythms back from the samples.

The page tests put a fake in the speaker's place, so only this hears the real one.
"""

from browser import button, expect, open_tab, wait_until
from player import MONDAY, PENCIL, solve_by_hints

SLOW, MUTE = button("Slow"), button("Mute")
ENCORE, FIRST_BAR = button("Encore"), button("Listen to bar 1")

# Gives the page a real AudioContext whose destination is recorded. For each block of 128 samples,
# `blocks` has the highest level, and how many times the wave crosses zero.
RECORDER = """async () => {
    const context = new AudioContext({sampleRate: 48000})
    const worklet = `registerProcessor("ear", class extends AudioWorkletProcessor {
        process([[samples = []]]) {
            const crossings = samples.filter((it, at) => it * samples[at - 1] < 0).length
            this.port.postMessage([Math.max(0, ...samples.map(Math.abs)), crossings])
            return true
        }
    })`
    await context.audioWorklet.addModule(`data:text/javascript,${encodeURIComponent(worklet)}`)
    const ear = new AudioWorkletNode(context, "ear")
    window.blocks = []
    ear.port.onmessage = event => blocks.push(event.data)
    ear.connect(context.destination)
    Object.defineProperty(context, "destination", {value: ear})
    window.AudioContext = new Proxy(AudioContext, {construct: () => context})
}"""

BLOCKS_IN_SECOND = 48000 // 128

# A level of 1 is the most that a speaker can play.
SILENCE = 0.015
LOUD = 0.3


def record(tab, act):
    """Acts, and returns the blocks from then until the sound has had a second to die away."""
    tab.run("() => blocks = []")
    act()
    end = tab.run("() => blocks.length") + BLOCKS_IN_SECOND
    wait_until("the browser's audio runs", lambda: tab.run("() => blocks.length") > end, 20)
    return tab.run("() => blocks")


def split_at_silences(blocks):
    sounds, last_heard = [], -BLOCKS_IN_SECOND
    for at, (level, crossings) in enumerate(blocks):
        if level > SILENCE:
            if at - last_heard > BLOCKS_IN_SECOND * 0.06:
                sounds.append([])
            sounds[-1].append((level, crossings))
            last_heard = at
    return sounds


def letter_for(sound):
    """A t for a tap, which is loud and high, k for a knock, and a dot for the clock's soft tick."""
    if max(level for level, _ in sound) < LOUD:
        return "."
    crossings_in_second = sum(crossings for _, crossings in sound) / len(sound) * BLOCKS_IN_SECOND
    return "t" if crossings_in_second > 2000 else "k"


def hear(tab, act):
    return "".join(map(letter_for, split_at_silences(record(tab, act))))


def peaks(tab, act):
    return [max(level for level, _ in sound) for sound in split_at_silences(record(tab, act))]


def check_pencil(tab):
    """Compares a pencil tap on 5 with the inked one on 7, and a knock on 2 with the one on 3."""
    tab.click(PENCIL)
    [marked_tap] = peaks(tab, lambda: tab.click("#beat-1-dancer-5"))
    [marked_knock] = peaks(tab, lambda: tab.click("#beat-1-broom-2"))
    beats = peaks(tab, lambda: play_first_bar(tab))
    tick = beats[2]
    pairs = [(marked_tap, beats[6]), (beats[4], beats[6])]
    pairs += [(marked_knock, beats[10]), (beats[9], beats[10])]
    for pencil, ink in pairs:
        levels = f"pencil at {pencil:.2f}, between a tick at {tick:.2f} and ink at {ink:.2f}"
        expect(levels, 1.5 * tick < pencil < 0.6 * ink, True)
    tab.click(button("Drop it"))


def play_first_bar(tab):
    tab.click(FIRST_BAR)
    wait_until("the bar has been played", lambda: tab.texts(FIRST_BAR))


def play_encore(tab):
    tab.click(ENCORE)
    wait_until("the band has finished", lambda: tab.texts(ENCORE))


with open_tab() as tab:
    # The page's content policy would refuse the recorder's script.
    tab.call("Page.setBypassCSP", enabled=True)
    tab.resize(1280, 800)
    tab.visit(MONDAY)
    tab.run(RECORDER)

    expect("the very first mark", hear(tab, lambda: tab.click("#beat-1-dancer-2")), "t")
    expect("a knock", hear(tab, lambda: tab.click("#beat-1-broom-5")), "k")
    tab.click(MUTE)
    expect("a mark with the sound off", hear(tab, lambda: tab.click("#beat-1-dancer-7")), "")
    tab.click(MUTE)

    # Played slowly, each beat has died away before the next.
    tab.click(SLOW)
    expect("the first bar", hear(tab, lambda: play_first_bar(tab)), "tt.t..t." + "..k.k..k")
    check_pencil(tab)
    tab.click(SLOW)

    solve_by_hints(tab)
    tab.click(button("Enough"))
    levels = [level for level, _ in record(tab, lambda: play_encore(tab))]
    seconds_heard = sum(level > SILENCE for level in levels) / BLOCKS_IN_SECOND

    # The hits alone would fill about 5 of the number's 12 seconds.
    expect(f"the band plays, and was heard for {seconds_heard:.1f} s", seconds_heard > 8, True)
    expect(f"nothing clips, and the peak is {max(levels):.2f}", max(levels) < 1, True)
