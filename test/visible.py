#!/usr/bin/env -S python3 -B
"""Reads a night's clues and marks from pictures of the page, on a laptop, a tablet and a phone."""

from browser import open_tab
from sights import check_screen

with open_tab() as tab:
    for width, height in [(1280, 800), (768, 1024), (360, 740)]:
        tab.resize(width, height)
        check_screen(tab, f"at {width} by {height}")
