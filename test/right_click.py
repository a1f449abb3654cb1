#!/usr/bin/env python3
"""A right click builds nothing. A page test can only right-click the middle of the map."""
import sys

sys.dont_write_bytecode = True
from support.game import open_game

with open_game(1280, 900) as game:
    game.press("Basket")
    game.click_cell(3, 3, button="right")
    assert game.days_left() == 40 and game.is_disabled("Undo")

    # The left button does build there.
    game.click_cell(3, 3)
    assert game.days_left() == 36
