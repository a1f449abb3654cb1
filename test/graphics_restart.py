#!/usr/bin/env python3
"""The map comes back by itself after the browser's graphics restart."""
import json
import sys

sys.dont_write_bytecode = True
from support.graphics import (
    expect_picture, open_still_game, restart_graphics, set_basket, settled_picture)

LEVELS = ["Low water", "Drought", "High water", "Flood"]


def the_map_comes_back_at_each_level_and_clicks_build_where_they_point():
    with open_still_game() as game:
        before = {}
        for level in reversed(LEVELS):
            game.press(level)
            before[level] = settled_picture(game)
        assert len({tuple(one) for one in before.values()}) == 4

        restart_graphics(game)
        expect_picture(game, "the map that was showing", before["Low water"])
        for level in LEVELS[1:]:
            game.press(level)
            expect_picture(game, level, before[level])

        game.press("Dam")
        game.click_cell(9, 3)
        assert game.days_left() == 39
        saved = json.loads(game.evaluate("localStorage.plan"))
        assert saved["steps"] == [{"cell": 3 * 21 + 9, "change": {"raise": 2}}], saved


def a_run_goes_on_to_the_same_win():
    with open_still_game() as game:
        set_basket(game)
        game.press("Let the years pass")
        game.press("Skip to the end")
        ending = settled_picture(game)
        game.press("Change the plan")

        game.press("Let the years pass")
        restart_graphics(game)
        assert game.text(".playback button").strip() == "Pause"
        game.press("Faster")
        game.wait_until("the run ends", lambda: game.text(".verdict p"))
        assert game.text(".verdict p") == "You caught 35 large eels, and 113 went free to breed."
        expect_picture(game, "the run's map", ending)


the_map_comes_back_at_each_level_and_clicks_build_where_they_point()
a_run_goes_on_to_the_same_win()
