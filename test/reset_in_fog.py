#!/usr/bin/env python3
"""After the browser's graphics are reset, a field in fog comes back."""
from support.chromium import wait_until
from support.graphics import open_page_with_gpu, reset_graphics, restart_gpu

# How much of the canvas's shorter side a field should take up.
foggy_share = 0.76

meadow = ["grass", "an upright F", "footprints on the left"]
village = ["grass", "an upside-down R", "footprints on the left"]


def seen_in_fog(page):
    """What can be made out of the walker's field, which is 400 across."""
    rows = page.picture("#scenery")
    zoom = min(len(rows), len(rows[0])) * foggy_share / 400

    def at(x, y):
        return rows[round(len(rows) / 2 + y * zoom)][round(len(rows[0]) / 2 + x * zoom)]

    signs = {
        "grass": at(-60, 45)[1] > at(-60, 45)[2] + 40,
        "an upright F": at(89, -133)[2] > at(89, -133)[0] + 40,
        "an upside-down R": at(-87, 133)[0] > at(-87, 133)[1] + 50,
        "footprints on the left": min(at(-69, -8)[0], at(-69, 8)[0]) < 110,
    }
    return [name for name, is_seen in signs.items() if is_seen]


def expect_in_fog(page, things):
    wait_until(lambda: seen_in_fog(page) == things, f"the picture doesn't show {things}")


def plant_in_the_meadow(page):
    page.click("Walk right")
    wait_until(lambda: page.texts(".caption button") == ["Plant sign F"])
    page.click("Plant sign F")
    expect_in_fog(page, meadow)


def test_the_meadow_comes_back_and_the_walk_goes_on():
    with open_page_with_gpu(is_animated=True) as page:
        plant_in_the_meadow(page)
        reset_graphics(page)
        expect_in_fog(page, meadow)
        page.click("Walk up")
        expect_in_fog(page, village)


def test_the_fog_is_down_in_every_frame_of_every_reset(is_animated):
    with open_page_with_gpu(is_animated=is_animated) as page:
        plant_in_the_meadow(page)

        # The canvas's corner is in another field. Grass has at most 147 of red, and the dullest fog 165.
        page.run("""() => {
            window.corners = new Set()
            const pen = new OffscreenCanvas(1, 1).getContext('2d', {willReadFrequently: true})
            requestAnimationFrame(function look() {
                pen.reset()
                pen.drawImage(document.querySelector('#scenery'), 0, 0)
                const [red, , , alpha] = pen.getImageData(0, 0, 1, 1).data
                corners.add(alpha == 0 ? 'blank' : red > 158 ? 'fog' : 'land')
                requestAnimationFrame(look)
            })
        }""")

        # Each time, the player walks on while the graphics are away. From the third time on,
        # Chromium does without its GPU, and a canvas that's read back like this may not be lost.
        for way, view in [("up", village), ("down", meadow)] * 2:
            restart_gpu(page, meanwhile=[f"Walk {way}"])
            expect_in_fog(page, view)
        assert set(page.run("() => [...corners]")) - {"blank"} == {"fog"}


test_the_meadow_comes_back_and_the_walk_goes_on()
for is_animated in [False, True]:
    test_the_fog_is_down_in_every_frame_of_every_reset(is_animated)
