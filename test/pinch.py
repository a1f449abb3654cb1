#!/usr/bin/env python3
"""A pinch zooms and changes nothing. A page test can pinch, but can't see the zoom."""
import itertools
import json
import sys

sys.dont_write_bytecode = True
from support.game import open_game


def touch(game, kind, **fingers):
    points = [{"id": ord(name), "x": x, "y": y} for name, (x, y) in fingers.items()]
    game.send("Input.dispatchTouchEvent", type=kind, touchPoints=points)


def pinch(game, column, row, right=0, down=1, step=15):
    x, y = game.place(column, row)
    for reach in range(15, 15 + 7 * step, step):
        touch(game, "touchStart" if reach == 15 else "touchMove",
              a=(x - right * reach, y - down * reach), b=(x + right * reach, y + down * reach))
    touch(game, "touchEnd")


def outcome(game):
    """Whether the page has zoomed, and the days that are left. The zoom is then undone."""
    game.evaluate("new Promise(done => requestAnimationFrame(() => requestAnimationFrame(done)))")
    seen = (game.evaluate("visualViewport.scale") > 1, game.days_left())
    game.send("Emulation.setPageScaleFactor", pageScaleFactor=1)
    game.evaluate("scrollTo(0, 0)")
    return seen


def a_pinch_on_a_tablet_zooms_and_one_finger_still_draws(game):
    game.press("Channel")
    pinch(game, 6, 7)
    assert outcome(game) == (True, 40) and game.is_disabled("Undo")

    touch(game, "touchStart", a=game.place(5, 5))
    touch(game, "touchMove", a=game.place(6, 5))
    touch(game, "touchStart", a=game.place(6, 5), b=game.place(14, 10))
    touch(game, "touchEnd", b=game.place(14, 10))
    touch(game, "touchMove", a=game.place(7, 5))
    touch(game, "touchEnd")
    assert outcome(game) == (False, 31)

    game.press("Undo", "Basket")
    game.click_cell(3, 3)
    game.press("Remove")
    pinch(game, 3, 3)
    assert outcome(game) == (True, 36)


def a_pinch_changes_nothing_at_any_width_with_any_tool(game):
    """Each tool would change the cell that the first finger lands on."""
    tools = [("Basket", 4, 2), ("Channel", 5, 5), ("Dam", 3, 5), ("Pond", 4, 6), ("Remove", 3, 3)]
    directions = itertools.cycle([(0, 1), (1, 0), (0.7, 0.7)])
    for width in [390, 704, 820, 1366]:
        game.resize(width, 1100, is_touched=True)
        for tool, column, row in tools:
            game.press(tool)
            pinch(game, column, row, *next(directions))
            assert outcome(game) == (True, 36), (width, tool)
            pinch(game, column, row, step=1)
            assert outcome(game) == (False, 36), (width, tool, "too small to zoom")


def a_drag_builds_its_line_and_never_zooms_whatever_a_second_finger_does(game):
    game.resize(820, 1100, is_touched=True)
    game.press("Channel")
    below_the_map = (400, game.frame()["bottom"] + 20)
    for (x, y), slide in itertools.product([game.place(14, 10), below_the_map], [0, 40, -40]):
        touch(game, "touchStart", a=game.place(5, 5))
        touch(game, "touchMove", a=game.place(6, 5))
        touch(game, "touchStart", a=game.place(6, 5), b=(x, y))
        for step in range(1, 6):
            touch(game, "touchMove", a=game.place(6, 5), b=(x + slide * step, y))
        touch(game, "touchMove", a=game.place(7, 5), b=(x + slide * 5, y))
        touch(game, "touchEnd")
        assert outcome(game) == (False, 27), (x, y, slide)
        game.press("Undo")


def a_zoomed_map_builds_on_the_cell_under_the_finger(game):
    pinch(game, 6, 7, step=10)
    view = game.evaluate("(({ scale, offsetLeft, offsetTop }) => [scale, offsetLeft, offsetTop])"
                         "(visualViewport)")
    assert view[0] > 1
    x, y = game.place(6, 6)
    touch(game, "touchStart", a=(x - view[1], y - view[2]))
    touch(game, "touchEnd")
    assert outcome(game) == (True, 33)
    assert json.loads(game.evaluate("localStorage.plan"))["steps"][-1]["cell"] == 6 * 21 + 6


with open_game(820, 1100, is_touched=True) as game:
    a_pinch_on_a_tablet_zooms_and_one_finger_still_draws(game)
    a_pinch_changes_nothing_at_any_width_with_any_tool(game)
    a_drag_builds_its_line_and_never_zooms_whatever_a_second_finger_does(game)
    a_zoomed_map_builds_on_the_cell_under_the_finger(game)
