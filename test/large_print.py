#!/usr/bin/env python3
"""Prints the card with the browser's text at 24 px."""

from browser import Checks, open_tab

PAPERS = {"A4": (8.27, 11.69), "Letter": (8.5, 11)}

# In CSS pixels, this is what's inside half-inch margins on both.
SHEET_WIDTH, SHEET_HEIGHT = 697, 960

# Gives the address, stop, height and width of every card there can be. A card can only change when
# the walk brings another stop within reach, and coming back lists those with their distances.
MEASURE_EVERY_CARD = """async () => {
    const all = selector => [...document.querySelectorAll(selector)], cards = [];
    const drawn = () => new Promise(done => scheduler.postTask(done));
    const measure = (query, stop) => cards.push([`/?${query}`, stop,
        document.documentElement.offsetHeight, document.documentElement.scrollWidth]);
    const go = async query => {
        history.replaceState(history.state, "", `/?${query}`);
        dispatchEvent(new PopStateEvent("popstate", { state: history.state }));
        await drawn();
    };

    for (const place of all("option").map(it => it.value)) {
        for (const day of ["weekday", "saturday", "sunday"]) {
            const back = `to=${place}&day=${day}&walk=1000&trip=back`;
            await go(back);
            if (all("select")[0].value != place) throw Error("the page didn't follow its address");
            const walks = all(".stops small").map(it => parseInt(it.textContent.replace(",", "")));
            for (const stop of all(".stops button")) {
                stop.click();
                await drawn();
                measure(back, stop.querySelector("strong").textContent);
            }
            for (const walk of new Set(walks)) {
                for (const side of ["hills", "sea"]) {
                    const there = `to=${place}&day=${day}&walk=${walk}&side=${side}`;
                    await go(there);
                    measure(there, "");
                }
            }
        }
    }
    return cards;
}"""


def check_one_sheet(tab, address, stop, expect):
    tab.visit(address)
    if stop:
        tab.click(".stops button", stop)
    for paper, size in PAPERS.items():
        sheets = tab.sheets(*size)
        expect(sheets == 1, f"{address} {stop} takes {sheets} sheets of {paper}")


with Checks() as expect, open_tab(text_size=24) as tab:
    # A touch screen has the largest text.
    tab.send("Emulation.setTouchEmulationEnabled", enabled=True)
    check_one_sheet(tab, "/?to=library&day=weekday&walk=1000", "", expect)

    tab.resize(SHEET_WIDTH, SHEET_HEIGHT)
    tab.set_media("print")
    cards = tab.run(MEASURE_EVERY_CARD)
    expect(len(cards) > 900, f"only {len(cards)} cards were measured")
    for address, stop, height, width in cards:
        fits = height <= SHEET_HEIGHT and width <= SHEET_WIDTH
        expect(fits, f"{address} {stop} is {width} by {height}")

    for address, stop, _, _ in sorted(cards, key=lambda card: card[2])[-5:]:
        check_one_sheet(tab, address, stop, expect)

    size = tab.run("() => parseFloat(getComputedStyle(document.querySelector('.her-card p')).fontSize)")
    expect(size == 20, f"the printout's text is {size} px")
