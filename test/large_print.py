#!/usr/bin/env python3
"""Prints the card with the browser's text at 24 px."""

from browser import Checks, open_tab

PAPERS = {"A4": (8.27, 11.69), "Letter": (8.5, 11)}

# In CSS pixels, this is what's inside half-inch margins on both.
SHEET_WIDTH, SHEET_HEIGHT = 697, 960

# Gives the address, height and width of every card there can be. A card can only change when the
# walk brings another stop within reach, and coming back lists each such stop with its distance.
MEASURE_EVERY_CARD = """async () => {
    const all = selector => [...document.querySelectorAll(selector)], cards = [];
    const drawn = () => new Promise(done => scheduler.postTask(done));
    const measure = () => cards.push([location.pathname + location.search,
        document.documentElement.offsetHeight, document.documentElement.scrollWidth]);
    const go = async query => {
        history.replaceState(history.state, "", `/?${query}`);
        dispatchEvent(new PopStateEvent("popstate", { state: history.state }));
        await drawn();
    };

    for (const place of all("option").map(it => it.value)) {
        for (const day of ["weekday", "saturday", "sunday"]) {
            await go(`to=${place}&day=${day}&walk=1000&trip=back`);
            if (all("select")[0].value != place) throw Error("the page didn't follow its address");
            const walks = all(".stops small").map(it => parseInt(it.textContent.replace(",", "")));
            for (const stop of all(".stops button")) {
                stop.click();
                await drawn();
                measure();
            }
            for (const walk of new Set(walks)) {
                for (const side of ["hills", "sea"]) {
                    await go(`to=${place}&day=${day}&walk=${walk}&side=${side}`);
                    measure();
                }
            }
        }
    }
    return cards;
}"""


def check_one_sheet(tab, address, expect):
    tab.visit(address)
    for paper, size in PAPERS.items():
        sheets = tab.sheets(*size)
        expect(sheets == 1, f"{address} takes {sheets} sheets of {paper}")


with Checks() as expect, open_tab(text_size=24) as tab:
    check_one_sheet(tab, "/?to=library&day=weekday&walk=1000", expect)

    tab.resize(SHEET_WIDTH, SHEET_HEIGHT)
    tab.set_media("print")
    cards = tab.run(MEASURE_EVERY_CARD)
    expect(len(cards) > 900, f"only {len(cards)} cards were measured")
    for address, height, width in cards:
        expect(height <= SHEET_HEIGHT and width <= SHEET_WIDTH, f"{address} is {width} by {height}")

    for address, _, _ in sorted(cards, key=lambda card: card[1])[-5:]:
        check_one_sheet(tab, address, expect)
