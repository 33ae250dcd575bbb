#!/usr/bin/env python3
"""Reads back what Chromium tells a screen reader about the entries under Villages."""
from support.chromium import open_browser

loop_a = "/#w5afc9232cc2066c933-46461cd2"
loop_b = "/#w5afd9333cd2066c933-a53e7844"


def descriptions(page):
    """Each button's description, by its name."""
    return {
        node["name"]["value"]: node.get("description", {}).get("value", "")
        for node in page.call("Accessibility.getFullAXTree")["nodes"]
        if node.get("role", {}).get("value") == "button"
    }


def test_a_mapped_world_is_described_by_its_stars_its_surface_and_its_size(browser):
    with browser.open_page(loop_a) as page:
        page.draw("R top-R bottom, R right~R left")
        page.click("Check my map")
        page.visit(loop_b)
        page.draw("R top~R bottom, R right-R left")
        page.click("Check my map", "Villages")
        told = descriptions(page)
        for label in ["Loop (2)", "Loop (1)"]:
            assert told[label] == "3 of 3 stars It's a Klein bottle. 1 field", told
            assert f"Remove {label}" in told


def test_every_entry_is_described_by_all_that_it_shows(browser):
    with browser.open_page(loop_a) as page:
        page.visit(loop_b)
        page.click("Walk up", "Villages", "Much Contrary")
        page.draw("R top-R bottom, R right~R left")
        page.click("Check my map", "Villages", "3 fields", "Villages")
        entries = page.run("""() => [...document.querySelectorAll('.destination')].map(entry =>
            [...entry.children].map(part => part.ariaLabel ?? part.innerText))""")
        told = descriptions(page)
        untold = [label for label, *words in entries if told[label] != " ".join(words)]
        assert len(entries) == 10 and untold == [], untold


with open_browser() as browser:
    test_a_mapped_world_is_described_by_its_stars_its_surface_and_its_size(browser)
    test_every_entry_is_described_by_all_that_it_shows(browser)
