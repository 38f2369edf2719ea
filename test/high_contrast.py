#!/usr/bin/env python3
"""Looks at the pixels that the page shows in light and dark high contrast (forced colors)."""

from itertools import combinations

from browser import Checks, open_tab

PAPER = {"light": 1.0, "dark": 0.0}
KINDS = ["flagged", "slow", "wrong", "resting"]


def contrast(one, other):
    return (max(one, other) + 0.05) / (min(one, other) + 0.05)


def is_readable(picture):
    return contrast(min(map(min, picture)), max(map(max, picture))) >= 3


def ink(pixels, scheme):
    """Which of a row's pixels stand out from the page. Their hue plays no part."""
    return [contrast(pixel, PAPER[scheme]) >= 3 for pixel in pixels]


def pattern(picture, scheme):
    """What a row across the middle of a bar looks like."""
    row = ink(picture[len(picture) // 2], scheme)
    if all(row[1:-3]):
        return "solid"
    if any(row[3:-3]):
        return "striped"
    return "hollow" if any(row) else "missing"


def edge(picture, scheme):
    """Whether a box's top edge is broken, and which of the five rows from there down are inked."""
    middle = len(picture[0]) // 2
    rows = [ink(row[middle - 4:middle + 4], scheme) for row in picture[:5]]
    return not all(rows[0]), tuple(any(row) for row in rows)


def look(tab, selector):
    return tab.pictures(tab.boxes(selector))


def check_the_board(tab, scheme, expect):
    key = [edge(picture, scheme) for picture in look(tab, ".legend i")]
    for (kind, mark), (other_kind, other) in combinations(zip(KINDS, key, strict=True), 2):
        expect(mark != other, f"{scheme}: {kind} and {other_kind} look the same in the key")

    for number, mark in zip(["875X", "407M", "875C", "7103"], key):
        for state in "", "picked ":
            [tile] = look(tab, f".tile[aria-label^='{number}']")
            expect(edge(tile, scheme) == mark, f"{scheme}: {state}{number} doesn't match the key")
            tab.click(".tile", number)


def check_the_chart(tab, scheme, expect):
    for part, wanted in ("riding", "solid"), ("walking", "striped"):
        found = [pattern(picture, scheme) for picture in look(tab, f".chart .{part}")]
        expect(found == [wanted] * 9, f"{scheme}: the key and eight bars for {part} are {found}")

    lines = [any(ink(picture[-1], scheme)) for picture in look(tab, ".cutoff")]
    expect(lines == [True] * 8, f"{scheme}: the cutoff line doesn't show")

    expect(tab.texts(".habits [aria-pressed=true]") == ["The card\n28.9 min"], "the card isn't pressed")
    words = look(tab, ".habits [aria-pressed=true] > *")
    expect(all(map(is_readable, words)), f"{scheme}: the pressed habit can't be read")
    filled = [all(ink(picture[4][10:-10], scheme)) for picture in look(tab, ".habits button")]
    expect(filled == [False, True, False], f"{scheme}: the card's habit doesn't look pressed")


def board_a_bus(tab):
    for label in "Try it at the stop", "Skip to the next", "Flag it down":
        tab.click("button", label)


def check_the_scores(tab, scheme, expect):
    board_a_bus(tab)
    for part, wanted in ("wait", "hollow"), ("ride", "solid"), ("walk", "striped"):
        # A very short bar has no room for a pattern.
        boxes = [box for box in tab.boxes(f".bars .{part}") if box["width"] >= 12]
        found = {pattern(picture, scheme) for picture in tab.pictures(boxes)}
        expect(found == {wanted}, f"{scheme}: the scores' bars for {part} are {found}")


# The words inside `scope`, and its marks, which are the elements that have a size but hold nothing.
WORDS_AND_MARKS = """scope => {
    const words = [], marks = [];
    for (const element of document.querySelectorAll(`${scope} :not(svg, svg *, input)`)) {
        const box = element.getBoundingClientRect().toJSON();
        if (box.width < 2 || box.height < 2) continue;
        if (!element.hasChildNodes()) marks.push({ ...box, name: element.className || "a mark" });
        for (const node of element.childNodes) {
            if (node.nodeType != Node.TEXT_NODE || !/\\w/.test(node.data)) continue;
            const range = new Range();
            range.selectNode(node);
            words.push({ ...range.getBoundingClientRect().toJSON(), name: node.data });
        }
    }
    return [words, marks];
}"""


def check_that_nothing_is_lost(tab, scope, scheme, expect):
    words, marks = tab.run(WORDS_AND_MARKS, scope)
    expect(words and marks, f"{scheme}: {scope} is empty")
    for word, picture in zip(words, tab.pictures(words)):
        expect(is_readable(picture), f"{scheme}: {word['name']!r} can't be read")

    # Only its foot counts, since the cutoff line has a bar across its middle.
    for mark, picture in zip(marks, tab.pictures(marks)):
        expect(any(ink(picture[-2] + picture[-1], scheme)), f"{scheme}: {mark['name']} doesn't show")


# Between them these have both trips, folded signs, a list of stops and a tip.
PAGES = [
    "/?to=beach&day=weekday&side=hills",
    "/?to=stadium&day=sunday&walk=450",
    "/?to=fort&day=sunday&walk=700&trip=back",
]

with Checks() as expect, open_tab() as tab:
    tab.resize(1400, 3200)
    for scheme in PAPER:
        tab.set_media(scheme=scheme, forced_colors="active")
        tab.visit("/?to=beach&day=weekday")
        [mark] = look(tab, ".key-flagged")
        expect(pattern(mark, scheme) == "solid", f"{scheme}: the map's key has no mark for her card")
        check_the_chart(tab, scheme, expect)
        check_the_board(tab, scheme, expect)
        check_the_scores(tab, scheme, expect)

        for address in PAGES:
            tab.visit(address)
            tab.click(".tile", "637C")
            check_that_nothing_is_lost(tab, "body", scheme, expect)
            board_a_bus(tab)
            check_that_nothing_is_lost(tab, "dialog", scheme, expect)
