#!/usr/bin/env python3
"""After the browser's graphics are reset, a mapped world and its model come back."""
from support.chromium import wait_until
from support.graphics import open_page_with_gpu, reset_graphics


def expect_again(page, canvas, picture, share=0.01):
    """All but `share` of it has to match. Shades and edges depend on what the browser paints with."""
    assert len({color for row in picture for color in row}) > 500, f"{canvas} was blank already"

    def is_alike():
        pairs = [pair for rows in zip(picture, page.picture(canvas)) for pair in zip(*rows)]
        unlike = sum(max(abs(a - b) for a, b in zip(*pair)) > 40 for pair in pairs)
        return unlike < share * len(pairs)

    wait_until(is_alike, f"{canvas} didn't come back")


def map_much_contrary(page):
    page.click("Villages", "Much Contrary")
    page.draw("R top-R bottom, R right~R left")
    page.click("Check my map")


def test_the_fields_and_the_klein_bottle_come_back_with_reduced_motion():
    with open_page_with_gpu() as page:
        map_much_contrary(page)
        before = {canvas: page.picture(canvas) for canvas in ["#scenery", "#model"]}
        reset_graphics(page)
        for canvas, picture in before.items():
            expect_again(page, canvas, picture)


test_the_fields_and_the_klein_bottle_come_back_with_reduced_motion()
