#!/usr/bin/env python3
"""Measures the page with the browser's text set larger, on screens from 360 pixels wide."""

from browser import Checks, open_tab

with Checks() as expect, open_tab(text_size=24) as tab:
    tab.resize(360, 740)
    for address in "/?day=weekday", "/?to=theater&day=sunday&trip=back":
        tab.visit(address)
        width = tab.run("() => document.documentElement.scrollWidth")
        expect(width <= 360, f"{address} is {width} pixels wide")
