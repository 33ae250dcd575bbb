#!/usr/bin/env python3
"""Reads back what Chromium tells a screen reader about the entries under Villages."""
from support.chromium import open_browser

loop_link = "/#w5afc9232cc2066c933-46461cd2"
turned_loop_link = "/#w5afd9333cd2066c933-a53e7844"


def buttons(page):
    """Each button's name and description."""
    return [
        (node["name"]["value"], node.get("description", {}).get("value", ""))
        for node in page.call("Accessibility.getFullAXTree")["nodes"]
        if node.get("role", {}).get("value") == "button"
    ]


def test_a_mapped_world_is_described_by_its_stars_its_surface_and_its_size(browser):
    with browser.open_page(loop_link) as page:
        page.draw("R top-R bottom, R right~R left")
        page.click("Check my map")
        page.visit(turned_loop_link)
        page.draw("R top~R bottom, R right-R left")
        page.click("Check my map", "Villages")
        told = dict(buttons(page))
        for label in ["Loop (2)", "Loop (1)"]:
            assert told[label] == "3 of 3 stars It's a Klein bottle. 1 field", told
            assert f"Remove {label}" in told


def test_every_entry_is_described_by_all_that_it_shows(browser):
    with browser.open_page(loop_link) as page:
        page.visit(turned_loop_link)
        page.click("Walk up", "Villages", "Much Contrary")
        page.draw("R top-R bottom, R right~R left")
        page.click("Check my map", "Villages", "3 fields", "Villages")
        entries = page.run("""() => [...document.querySelectorAll('.destination')].map(entry =>
            [...entry.children].map(part => part.ariaLabel ?? part.innerText))""")
        told = dict(buttons(page))
        untold = [label for label, *words in entries if told[label] != " ".join(words)]
        assert len(entries) == 10 and untold == [], untold


def test_a_name_in_another_case_or_a_villages_name_gets_no_number(browser):
    with browser.open_page("/#w5afc9332cd2460d22b850f78ce-4da2977f") as page:
        page.visit("/#w5afc9332cd2066c933-ffb1a89e")
        page.visit("/#w5afc9332cd0066c933-bd94afe3")
        page.click("Villages")
        assert page.texts(".worlds strong") == ["loop", "Loop", "Hitherby"]
        assert [words for name, words in buttons(page) if name == "Hitherby"] == [
            "0 of 3 stars One village, one meadow, and no way to leave. 2 fields",
            "0 of 3 stars Day 1 · 6 crossings left 1 field",
        ]


with open_browser() as browser:
    test_a_mapped_world_is_described_by_its_stars_its_surface_and_its_size(browser)
    test_every_entry_is_described_by_all_that_it_shows(browser)
    test_a_name_in_another_case_or_a_villages_name_gets_no_number(browser)
