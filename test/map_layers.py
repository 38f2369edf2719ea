#!/usr/bin/env python3
"""Checks that a stop's name is on top where it meets a pin, which a page test can't see."""

from browser import Checks, open_tab

# What's uppermost where a name and a pin meet, once the pointer no longer passes through names.
UPPERMOST = """() => [...document.querySelectorAll(".exit-name")].flatMap(name => {
    name.style.pointerEvents = "auto";
    name.scrollIntoView({ block: "center" });
    const box = name.getBoundingClientRect();
    return Array.from({ length: box.width - 1 }, (_, x) =>
        document.elementsFromPoint(box.left + x + 1, box.top + box.height / 2))
        .filter(layers => layers.some(it => it.matches(".pin")))
        .map(layers => layers[0] == name ? "name" : "pin");
})"""

with Checks() as expect, open_tab() as tab:
    tab.visit("/?to=coach_station&day=weekday&walk=1000")
    for width in 320, 490:
        tab.resize(width, 800)
        found = set(tab.run(UPPERMOST))
        expect(found == {"name"}, f"on {width}, what's uppermost is {found}")
