#!/usr/bin/env python3
"""After the browser's graphics are reset, a mapped world and its model come back."""
from support.chromium import wait_until
from support.graphics import open_page_with_gpu, reset_graphics


def expect_again(page, canvas, picture, share=0.01):
    """All but `share` of it has to match. Shades and edges depend on what the browser paints with."""
    assert len({color for row in picture for color in row}) > 500, f"{canvas} was blank already"

    def is_alike():
        pairs = [pair for rows in zip(picture, page.picture(canvas)) for pair in zip(*rows)]
        unlike = sum(max(abs(a - b) for a, b in zip(*pair)) > 40 for pair in pairs)
        return unlike < share * len(pairs)

    wait_until(is_alike, f"{canvas} didn't come back")


def map_much_contrary(page):
    page.click("Villages", "Much Contrary")
    page.draw("R top-R bottom, R right~R left")
    page.click("Check my map")


def test_the_fields_and_the_klein_bottle_come_back_with_reduced_motion():
    with open_page_with_gpu() as page:
        map_much_contrary(page)
        before = {canvas: page.picture(canvas) for canvas in ["#scenery", "#model"]}
        reset_graphics(page)
        for canvas, picture in before.items():
            expect_again(page, canvas, picture)


def has_a_hole(page):
    """Whether the pale paper shows through the middle of the model."""
    rows = page.picture("#model")
    return min(rows[len(rows) // 2][len(rows[0]) // 2]) > 200


def test_a_model_comes_back_as_it_was_turned():
    with open_page_with_gpu() as page:
        page.click("Villages", "Long Rounding")
        page.draw("R right-F left, R left-F right, R top-F bottom, R bottom-F top")
        page.click("Check my map")
        assert has_a_hole(page)
        page.run("() => document.querySelector('#model').focus()")
        for _ in range(5):
            page.press("ArrowRight")
        assert not has_a_hole(page)
        edge_on = page.picture("#model")
        reset_graphics(page)
        expect_again(page, "#model", edge_on)
        assert page.texts("#daylight") == ["Day 1 · 9 crossings left"]


def test_every_canvas_comes_back_every_time(is_animated):
    with open_page_with_gpu(is_animated=is_animated) as page:
        map_much_contrary(page)
        page.click("Villages", "Make a world", "1 square")
        page.draw("R top-R bottom, R right-R left")

        # A model that has come to rest has no other reason to be painted again.
        board = "dialog canvas"
        wait_until(lambda: page.picture(board) == page.picture(board))
        doughnut = page.picture(board)
        reset_graphics(page)
        expect_again(page, board, doughnut)
        page.click("Close")
        assert page.run("() => document.querySelectorAll('canvas').length") == 2
        fields, bottle = page.picture("#scenery"), page.picture("#model")

        # From the third reset on, Chromium does without its GPU.
        for _ in range(3):
            reset_graphics(page)
            expect_again(page, "#model", bottle)
            # The windmills' sails go on turning.
            expect_again(page, "#scenery", fields, share=0.05 if is_animated else 0.01)


if __name__ == "__main__":
    test_the_fields_and_the_klein_bottle_come_back_with_reduced_motion()
    test_a_model_comes_back_as_it_was_turned()
    test_every_canvas_comes_back_every_time(is_animated=False)
