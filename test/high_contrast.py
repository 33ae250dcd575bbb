#!/usr/bin/env python3
"""Looks at the screen's own pixels in high-contrast themes, where the page's colors are replaced."""
import json

from support.chromium import open_browser

current = ".destination[aria-current=true]"


def contrast(one, other):
    """The ratio that WCAG defines, which is 1 for the same color and 21 for black on white."""

    def light(color):
        linear = [c / 3294.6 if c <= 10 else ((c / 255 + 0.055) / 1.055) ** 2.4 for c in color]
        return 0.05 + 0.2126 * linear[0] + 0.7152 * linear[1] + 0.0722 * linear[2]

    return max(light(one), light(other)) / min(light(one), light(other))


def strongest(picture):
    """The most that anything stands out from the picture's commonest color."""
    colors = [color for row in picture for color in row]
    paper = max(set(colors), key=colors.count)
    return max(contrast(color, paper) for color in set(colors))


def stars_seen(page, within):
    """Draws the stars as they look, going by whether each is inked in its middle."""

    def is_solid(picture):
        ink = {
            (x, y): sum(abs(a - b) for a, b in zip(color, picture[0][0]))
            for y, row in enumerate(picture) for x, color in enumerate(row)
        }
        middle = tuple(round(sum(at[i] * ink[at] for at in ink) / sum(ink.values())) for i in [0, 1])
        return ink[middle] > max(ink.values()) / 2

    return "".join("★" if is_solid(star) else "☆" for star in page.pictures(f"{within} .stars span"))


def measures_seen(page):
    """Draws the measures as they look, going by whether each stands out from the panel."""
    panel = page.picture(".daylight")
    behind = panel[len(panel) // 2][2]
    middles = [bar[len(bar) // 2][len(bar[0]) // 2] for bar in page.pictures(".measures span")]
    return "".join("#" if contrast(middle, behind) >= 3 else "." for middle in middles)


def test_one_star_and_four_measures_show_as_just_that(browser, theme):
    with browser.open_page(size=(900, 600), forced=theme) as page:
        page.click("Villages")
        assert stars_seen(page, ".atlas") == "☆☆☆" * 7
        assert strongest(page.picture(f"{current} strong")) >= 4.5
        page.click("Much Contrary")
        page.draw("R top-R bottom, R right-R left")
        page.click("Check my map", "Twist join 2", "Walk right", "Walk right")
        assert measures_seen(page) == "####.."
        page.click(*["Walk right"] * 4, "Sleep till morning", "Check my map")
        assert stars_seen(page, "#feat") == "★☆☆"
        page.click("Villages")
        assert stars_seen(page, current) == "★☆☆"


def test_every_score_shows_by_its_shape_and_every_entry_can_be_read(browser, theme):
    scores = {"hitherby": 2, "contrary": 3, "askew": 1}
    labels = ["Hitherby", "Much Contrary", "Nether Askew", "Thrice Lost", "Loop"]
    with browser.open_page(size=(900, 800), forced=theme) as page:
        save = {"visits": {village: {"best_stars": stars} for village, stars in scores.items()}}
        page.run("save => localStorage.setItem('journey', save)", json.dumps(save))
        page.visit("/#w5afc9232cc2066c933-46461cd2")
        page.click("Villages", "Hitherby", "Villages")
        seen = [stars_seen(page, f"[aria-label='{label}']") for label in labels]
        assert seen == ["★★☆", "★★★", "★☆☆", "☆☆☆", "☆☆☆"], (theme, seen)
        parts = f":is({current}, .worlds .destination) > {'*' if theme else ':not(.stars)'}"
        faint = [words for words, it in zip(page.texts(parts), page.pictures(parts)) if strongest(it) < 3]
        assert faint == [], (theme, faint)


def test_the_measures_that_stand_out_are_those_that_are_left(browser, theme):
    with browser.open_page(size=(320, 600), forced=theme) as page:
        page.click("Villages", "Much Contrary")
        for spent in range(7):
            assert measures_seen(page) == "#" * (6 - spent) + "." * spent, (theme, spent)
            page.click("Walk right")


def test_the_edges_that_the_guide_points_out_look_different(browser, theme):
    with browser.open_page(size=(900, 600), forced=theme) as page:
        page.click("Walk right", "Plant sign F")
        assert len(page.texts(".hinted")) == 2
        guided = page.picture(".drawing")
        page.run("() => document.querySelector('[role=switch]').click()")
        page.settle()
        assert page.texts(".hinted") == []
        pairs = [pair for rows in zip(guided, page.picture(".drawing")) for pair in zip(*rows)]
        assert sum(contrast(*pair) > 1.5 for pair in pairs) > 200, theme


with open_browser() as browser:
    for theme in ["light", "dark"]:
        test_one_star_and_four_measures_show_as_just_that(browser, theme)
    for theme in ["light", "dark", None]:
        test_every_score_shows_by_its_shape_and_every_entry_can_be_read(browser, theme)
        test_the_measures_that_stand_out_are_those_that_are_left(browser, theme)
        test_the_edges_that_the_guide_points_out_look_different(browser, theme)
