#!/usr/bin/env python3
"""Enlarges the browser's own text, and tries the buttons of the map and the board."""
import itertools

from support.chromium import open_browser

font_sizes = [16, 18, 20, 24, 28, 32]

# Some of these are on each side of a size at which the layout changes.
windows = [
    (320, 400), (320, 568), (360, 640), (412, 915), (568, 320), (720, 500), (721, 720), (820, 1180),
    (821, 720), (844, 390), (1024, 768), (1279, 720), (1280, 800), (1366, 650), (1920, 1080),
]

# As a map of Wits End, this is wrong. As a world, its surface has one of the longest names.
maze = (
    "R top-G left, R right~F top, R bottom-G bottom, R left-J left, "
    "F right-G right, F bottom-J top, F left-G top, J right~J bottom"
)


def unusable(page):
    """The names of the buttons that no scrolling up or down shows whole, on their paper and on top."""
    return page.run("""() => {
        const board = document.querySelector('dialog[open]')
        const paper = board ?? document.querySelector('.paper')
        const scroller = board ?? document.scrollingElement
        const isInside = (box, outer) => box.left >= outer.left - 0.5 && box.right <= outer.right + 0.5
            && box.top >= outer.top - 0.5 && box.bottom <= outer.bottom + 0.5
        const overlaps = (one, other) => one.left < other.right && other.left < one.right
            && one.top < other.bottom && other.top < one.bottom
        const notices = [...document.querySelectorAll('.toast')].map(it => it.getBoundingClientRect())

        const isUsable = button => {
            const box = button.getBoundingClientRect(), words = new Range()
            words.selectNodeContents(button)

            // These are its middle and the points near its sides and its rounded corners.
            const spots = [box.left + 4, box.left + box.width / 2, box.right - 4].flatMap(x =>
                [box.top + 4, box.top + box.height / 2, box.bottom - 4].map(y => [x, y]))
            return isInside(box, paper.getBoundingClientRect())
                && isInside(box, button.closest('li, .segmented').getBoundingClientRect())
                && isInside(box, new DOMRect(0, 0, innerWidth, innerHeight))
                && isInside(words.getBoundingClientRect(), box)
                && !notices.some(notice => overlaps(notice, box))
                && spots.every(spot => button.contains(document.elementFromPoint(...spot)))
        }

        const buttons = new Set(paper.querySelectorAll('.joins button, .segmented button'))
        if (buttons.size == 0) throw new Error('there are no buttons to try')
        for (let top = 0; top < scroller.scrollHeight && buttons.size > 0; top += 20) {
            scroller.scrollTo({left: 0, top, behavior: 'instant'})
            for (const button of buttons) if (isUsable(button)) buttons.delete(button)
        }

        return [...buttons].map(button => button.ariaLabel ?? button.textContent)
    }""")


def test_a_cross_rubs_out_its_join(browser):
    with browser.open_page(size=(1024, 768)) as page:
        page.set_font_size(24)
        page.draw("R right-F left, R top-F top, R left-F right, R bottom-F bottom")
        assert unusable(page) == []
        page.click("Rub out join 1")
        assert page.texts("#tally") == ["3 of 4 joins"]


def test_four_squares_can_be_chosen(browser):
    with browser.open_page(size=(1280, 800)) as page:
        page.set_font_size(32)
        page.click("Villages", "Make a world", "4 squares")
        assert page.texts("#outlook") == ["16 edges still need a partner."]


def expect_usable_at_every_size(page):
    faults = {}
    for window in windows:
        # Chromium can deadlock if it's resized again and again with frames still on their way.
        page.settle()
        page.resize(*window)
        page.settle()

        # A touch screen gets larger buttons.
        for is_touched, font_size in itertools.product([False, True], font_sizes):
            page.call("Emulation.setTouchEmulationEnabled", enabled=is_touched)
            page.set_font_size(font_size)
            if buttons := unusable(page):
                faults[is_touched, font_size, window] = buttons[0]
    assert faults == {}, f"{len(faults)} settings: {faults}"


def test_a_full_map_can_be_used_at_every_size_even_with_a_clue(browser, at):
    with browser.open_page(at) as page:
        page.click("Villages", "Wits End", "Walk right", "Plant sign F", "Walk left")
        page.draw(maze)
        expect_usable_at_every_size(page)
        page.click("Check my map")
        assert "Look again at crossing" in page.texts("#objection")[0]
        expect_usable_at_every_size(page)


def test_a_full_board_can_be_used_at_every_size(browser, at):
    with browser.open_page(at) as page:
        page.click("Villages", "Make a world", "4 squares")
        page.draw(maze)
        assert page.texts("#outlook") == ["This would be a projective plane with two handles."]
        expect_usable_at_every_size(page)


def test_the_next_cross_does_not_move_under_a_double_click(browser):
    with browser.open_page(size=(1280, 800)) as page:
        page.set_font_size(32)
        page.draw("R right-F left, R top-F top, R left-F right")
        place = "() => document.querySelector('[aria-label=\"Rub out join 2\"]').offsetTop"
        before = page.run(place)
        page.click("Rub out join 1")
        assert page.run(place) == before


if __name__ == "__main__":
    with open_browser() as browser:
        test_a_cross_rubs_out_its_join(browser)
        test_four_squares_can_be_chosen(browser)
        test_the_next_cross_does_not_move_under_a_double_click(browser)
        test_a_full_map_can_be_used_at_every_size_even_with_a_clue(browser, "/")
        test_a_full_board_can_be_used_at_every_size(browser, "/")
