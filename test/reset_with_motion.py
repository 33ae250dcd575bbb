#!/usr/bin/env python3
"""This waits for the models to stop rocking, so it's a script of its own, beside the others."""
from reset_when_mapped import test_every_canvas_comes_back_every_time

test_every_canvas_comes_back_every_time(is_animated=True)
