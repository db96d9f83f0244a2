#!/usr/bin/env python3
"""Counts the stars in pictures of the page, with forced colors."""
import json

from support.chromium import open_game
from support.play import CLOCK, choose, wait

# Ink is whatever stands well out from a star's background. One that has none can't be seen, and a
# solid one has ink at its center.
EYES = """
  async function readStars(png, selector) {
    const bytes = Uint8Array.from(atob(png), it => it.charCodeAt(0))
    const picture = await createImageBitmap(new Blob([bytes]))
    const pen = new OffscreenCanvas(picture.width, picture.height).getContext("2d")
    pen.drawImage(picture, 0, 0)

    const readStar = (row, place) => {
      const box = [row.x + row.width * place / 3, row.y, row.width / 3, row.height]
      const { data, width, height } = pen.getImageData(...box.map(it => it * devicePixelRatio))
      const green = (x, y) => data[(y * width + x) * 4 + 1]
      const isInk = (x, y) => Math.abs(green(x, y) - green(width >> 3, height >> 3)) > 110
      const ink = []
      for (let y = 0; y < height; y++) {
        for (let x = 0; x < width; x++) if (isInk(x, y)) ink.push([x, y])
      }
      if (ink.length == 0) return " "
      const center = axis => Math.round(ink.reduce((sum, it) => sum + it[axis], 0) / ink.length)
      return isInk(center(0), center(1)) ? "★" : "☆"
    }

    return [...document.querySelectorAll(selector)]
      .map(row => [0, 1, 2].map(place => readStar(row.getBoundingClientRect(), place)).join(""))
  }
"""


def expect_stars(page, where, counts):
    for theme in "light", "dark":
        media = {"forced-colors": "active", "prefers-color-scheme": theme}
        features = [{"name": name, "value": value} for name, value in media.items()]
        page.call("Emulation.setEmulatedMedia", features=features)
        page.wait_until("document.getAnimations().length == 0")
        png = page.call("Page.captureScreenshot")["data"]
        seen = page.run(f"readStars({json.dumps(png)}, '{where} .stars')")
        assert seen == ["★" * count + "☆" * (3 - count) for count in counts], (theme, where, seen)


def play(page, crypt, turns):
    """Holds and waits in turn, for these numbers of seconds, and then waits for the verdict."""
    choose(page, crypt)
    for turn, seconds in enumerate(turns):
        (page.key_up if turn % 2 else page.key_down)(" ")
        wait(page, seconds)
    page.key_up(" ")
    page.wait_for_text("Try again")


def earn_none_and_then_one(page):
    expect_stars(page, "nav", [0] * 13)
    play(page, "The Low Arch", [13])
    expect_stars(page, "dialog", [0])
    play(page, "The Undercroft", [13])
    expect_stars(page, "dialog", [1])
    page.press("r")
    expect_stars(page, "nav", [1] + [0] * 12)


def count_any_number_anywhere(page):
    """Goes on to two stars and three, on buttons of each size, whether they're chosen or not."""
    play(page, "The Cooperage", [5, 4, 4, 1, 1, 10])
    expect_stars(page, "dialog", [2])
    play(page, "The Undercroft", [6, 11])
    expect_stars(page, "dialog", [3])
    for width, height in (1280, 720), (320, 480), (568, 320):
        page.resize(width, height, pixel_ratio=2)
        for chosen in "The Undercroft", "The Cooperage", "Tonight's crypt":
            choose(page, chosen)
            expect_stars(page, "nav", [3, 0, 0, 0, 0, 0, 0, 0, 2, 0, 0, 0, 0])


with open_game(CLOCK + EYES) as page:
    page.resize(1280, 720, pixel_ratio=2)
    earn_none_and_then_one(page)
    count_any_number_anywhere(page)
