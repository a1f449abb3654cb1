"""Kills Chromium's GPU process under the page, as a graphics driver's reset would."""
import contextlib

from .game import open_game

# These have the GPU process draw the canvas, as on a real machine, however often it's killed.
FLAGS = [
    "--enable-gpu", "--use-angle=swiftshader", "--enable-unsafe-swiftshader",
    "--ignore-gpu-blocklist", "--enable-gpu-rasterization", "--disable-gpu-process-crash-limit",
]


@contextlib.contextmanager
def open_still_game():
    """With reduced motion, the same plan at the same moment always has the same picture."""
    with open_game(1000, 700, FLAGS) as game:
        game.send("Emulation.setEmulatedMedia",
                  features=[{"name": "prefers-reduced-motion", "value": "reduce"}])
        game.evaluate("document.querySelector('canvas').oncontextrestored = () => restores++;"
                      "restores = 0")
        yield game


def picture(game):
    """The map's colors in small blocks. Reading the canvas itself could take it off the GPU."""
    frame = game.frame()
    clip = {key: frame[key] for key in ["x", "y", "width", "height"]} | {"scale": 1}
    png = game.send("Page.captureScreenshot", clip=clip)["data"]
    return game.evaluate("""(async () => {
      const image = new Image()
      image.src = "data:image/png;base64,%s"
      await image.decode()
      const pen = new OffscreenCanvas(129, 70).getContext("2d", { willReadFrequently: true })
      pen.imageSmoothingQuality = "high"
      pen.drawImage(image, 0, 0, 129, 70)
      return [...pen.getImageData(0, 0, 129, 70).data]
    })()""" % png)


def settled_picture(game):
    """One water level takes 400 ms to fade into the next."""
    game.evaluate("""(async () => {
      const frame = () => new Promise(requestAnimationFrame)
      const start = await frame()
      while (await frame() < start + 500) {}
    })()""")
    return picture(game)


def expect_picture(game, what, expected):
    # Edges are smoothed a little differently with and without the GPU.
    game.wait_until(f"{what} comes back",
                    lambda: all(abs(a - b) <= 24 for a, b in zip(picture(game), expected)))


def restart_graphics(game, meanwhile=lambda: None):
    before = game.evaluate("restores")
    game.send("Browser.crashGpuProcess")
    meanwhile()
    game.wait_until("the browser restores the canvas", lambda: game.evaluate("restores") > before)


def set_basket(game):
    game.evaluate("""{
      const slider = document.querySelector("input[type=range]")
      slider.value = 4
      slider.dispatchEvent(new Event("input", { bubbles: true }))
    }""")
    game.click_cell(3, 3)
