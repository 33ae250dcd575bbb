#!/usr/bin/env python3
"""Enlarges the browser's own text, and tries the buttons of the map and the board."""
from support.chromium import open_browser


def unusable(page):
    """The names of the buttons that no scrolling up or down shows whole, on their paper and on top."""
    return page.run("""() => {
        const board = document.querySelector('dialog[open]')
        const paper = board ?? document.querySelector('.paper')
        const scroller = board ?? document.scrollingElement
        const isInside = (box, outer) => box.left >= outer.left - 0.5 && box.right <= outer.right + 0.5
            && box.top >= outer.top - 0.5 && box.bottom <= outer.bottom + 0.5

        const isUsable = button => {
            const box = button.getBoundingClientRect(), words = new Range()
            words.selectNodeContents(button)

            // These are its middle and the points near its sides and its rounded corners.
            const spots = [box.left + 4, box.left + box.width / 2, box.right - 4].flatMap(x =>
                [box.top + 4, box.top + box.height / 2, box.bottom - 4].map(y => [x, y]))
            return isInside(box, paper.getBoundingClientRect())
                && isInside(box, button.closest('li, .segmented').getBoundingClientRect())
                && isInside(box, new DOMRect(0, 0, innerWidth, innerHeight))
                && isInside(words.getBoundingClientRect(), box)
                && spots.every(spot => button.contains(document.elementFromPoint(...spot)))
        }

        const buttons = new Set(paper.querySelectorAll('.joins button, .segmented button'))
        if (buttons.size == 0) throw new Error('there are no buttons to try')
        for (let top = 0; top < scroller.scrollHeight && buttons.size > 0; top += 20) {
            scroller.scrollTo({left: 0, top, behavior: 'instant'})
            for (const button of buttons) if (isUsable(button)) buttons.delete(button)
        }

        return [...buttons].map(button => button.ariaLabel ?? button.textContent)
    }""")


def test_a_cross_rubs_out_its_join(browser):
    with browser.open_page(size=(1024, 768)) as page:
        page.set_font_size(24)
        page.draw("R right-F left, R top-F top, R left-F right, R bottom-F bottom")
        assert unusable(page) == []
        page.click("Rub out join 1")
        assert page.texts("#tally") == ["3 of 4 joins"]


def test_four_squares_can_be_chosen(browser):
    with browser.open_page(size=(1280, 800)) as page:
        page.set_font_size(32)
        page.click("Villages", "Make a world", "4 squares")
        assert page.texts("#outlook") == ["16 edges still need a partner."]


with open_browser() as browser:
    test_a_cross_rubs_out_its_join(browser)
    test_four_squares_can_be_chosen(browser)
