#!/usr/bin/env python3
"""Prints the card with the browser's text at 24 px."""

from browser import Checks, open_tab

PAPERS = {"A4": (8.27, 11.69), "Letter": (8.5, 11)}


def check_one_sheet(tab, address, expect):
    tab.visit(address)
    for paper, size in PAPERS.items():
        sheets = tab.sheets(*size)
        expect(sheets == 1, f"{address} takes {sheets} sheets of {paper}")


with Checks() as expect, open_tab(text_size=24) as tab:
    check_one_sheet(tab, "/?to=library&day=weekday&walk=1000", expect)
