#!/usr/bin/env python3
"""Tries the same sizes after a damaged link, which leaves a notice along the foot of the window."""
import large_text
from support.chromium import open_browser

with open_browser() as browser:
    large_text.test_a_full_map_can_be_used_at_every_size_even_with_a_clue(browser, "/#damaged")
    large_text.test_a_full_board_can_be_used_at_every_size(browser, "/#damaged")
