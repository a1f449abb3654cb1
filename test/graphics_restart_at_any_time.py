#!/usr/bin/env python3
"""Whatever the player is doing, a restart of the browser's graphics changes nothing."""
import sys

sys.dont_write_bytecode = True
from support.graphics import (
    expect_picture, open_still_game, restart_graphics, set_basket, settled_picture)

# Each has the buttons that lead to it, and those that lead back.
SCENES = [
    ("a level that was painted before", ["Flood"], ["Low water"]),
    ("a plan that has to be painted again", ["Undo"], ["Redo"]),
    ("a map that's just being looked at", [], []),
    ("a season of a run", ["Let the years pass", "Autumn, year 1"], ["Change the plan"]),
]

with open_still_game() as game:
    set_basket(game)
    game.press("Dam")
    game.click_cell(3, 5)

    # Each scene is pictured first. Then the player returns to it as the graphics restart.
    for what, there, back in SCENES:
        game.press(*there)
        picture, words = settled_picture(game), game.text("main")
        game.press(*back)
        settled_picture(game)
        restart_graphics(game, meanwhile=lambda: game.press(*there))
        expect_picture(game, what, picture)
        assert game.text("main") == words, what
        game.press(*back)

    for days in [36, 40]:
        game.press("Undo")
        assert game.days_left() == days
