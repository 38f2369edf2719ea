#!/usr/bin/env python3
"""Measures the page with the browser's text set larger, on screens from 360 pixels wide."""

from browser import Checks, open_tab

# Each piece of text, with its size and what's wrong with it. The map and the street are pictures,
# whose lettering goes by their own size.
READ_TEXT = """scope => {
    const found = [], lines = [];
    const holds = (outer, inner) => outer.left - 1 <= inner.left && inner.right <= outer.right + 1
        && outer.top <= inner.top + inner.height / 4 && inner.bottom - inner.height / 4 <= outer.bottom;
    const is_a_box = style => style.overflowX != "visible" || style.borderLeftWidth != "0px"
        || style.backgroundImage != "none" || style.backgroundColor != "rgba(0, 0, 0, 0)";

    const nodes = document.createTreeWalker(document.querySelector(scope), NodeFilter.SHOW_TEXT);
    for (let node; node = nodes.nextNode();) {
        const parent = node.parentElement, range = new Range(), faults = new Set();
        if (!node.data.trim() || parent.closest("svg, .frame, select, .sr-only")) continue;
        range.selectNode(node);
        for (const line of range.getClientRects()) {
            if (line.left < 0 || line.right > innerWidth) faults.add("is off the screen");
            for (let box = parent; !box.matches(scope); box = box.parentElement) {
                if (is_a_box(getComputedStyle(box)) && !holds(box.getBoundingClientRect(), line)) {
                    faults.add(`spills out of its ${box.localName}`);
                }
            }
            const middle = line.top + line.height / 2;
            if (lines.some(other => other.left + 1 < line.right && line.left + 1 < other.right
                && other.top < middle && middle < other.bottom)) faults.add("runs into other text");
            lines.push(line);
        }
        found.push([node.data, parseFloat(getComputedStyle(parent).fontSize), [...faults]]);
    }
    return found;
}"""

SIDEWAYS = """() => [...document.querySelectorAll("html, dialog, select")]
    .filter(it => it.scrollWidth > it.clientWidth || it.matches("select") && it.scrollHeight > it.clientHeight)
    .map(it => it.localName)"""

# Each trip, then the widest folds, the longest names, the longest card and each kind of tip.
PAGES = [
    "/?day=weekday",
    "/?to=theater&day=sunday&trip=back",
    "/?to=museum&day=weekday&walk=500",
    "/?to=fort&day=sunday&walk=700&trip=back",
    "/?to=botanical_garden&day=sunday&walk=1000&side=hills",
    "/?to=mall&day=weekday&walk=1000&trip=back&stop=terminal",
    "/?to=library&day=weekday&walk=1000",
    "/?to=waterfall&day=sunday&walk=100",
]

# At 24 px, the page has two columns from 1,488 pixels.
WIDTHS = [360, 412, 480, 672, 816, 1488]


def states(tab):
    """Takes each page through all that she can open, and yields its name and the part that shows."""
    for address in PAGES:
        tab.visit(address)
        tab.click(".tile", "875C")
        yield address, "body"
        if "Try it at the stop" in tab.texts("button"):
            tab.click("button", "Try it at the stop")
            yield f"{address} at the stop", "dialog"
            tab.click("button", "Skip to the next")
            tab.click("button", "Flag it down")
            yield f"{address} aboard", "dialog"


with open_tab() as tab:
    ordinary = {name: tab.run(READ_TEXT, scope) for name, scope in states(tab)}

with Checks() as expect:
    # Text and buttons are a little larger still on a touch screen.
    for text_size, has_touch in (20, False), (24, False), (24, True):
        with open_tab(text_size) as tab:
            tab.send("Emulation.setTouchEmulationEnabled", enabled=has_touch)
            for name, scope in states(tab):
                for width in WIDTHS:
                    tab.resize(width, 740)
                    where = f"{name}, {text_size} px on {width}{' with touch' * has_touch}"
                    for part in tab.run(SIDEWAYS):
                        expect(False, f"{where}: the {part} is too small for what's in it")

                    found = zip(tab.run(READ_TEXT, scope), ordinary[name], strict=True)
                    for (text, size, faults), (_, usual, _) in found:
                        expect(not faults, f"{where}: {text!r} {' and '.join(faults)}")
                        expect(size >= usual * text_size / 16 - 0.1, f"{where}: {text!r} isn't larger")
