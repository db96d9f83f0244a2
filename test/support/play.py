"""Plays the game, and reads what the page shows."""
import json

LONGEST_FRAME_MS = 250  # The game takes a longer one for a stall.

# This clock stands still between steps, so that a second is exactly sixty ticks.
CLOCK = """{
  const waiting = new Map()
  let now = 0, lastId = 0
  window.requestAnimationFrame = callback => (waiting.set(++lastId, callback), lastId)
  window.cancelAnimationFrame = id => waiting.delete(id)
  window.showFrame = async ms => {
    now += ms
    const due = [...waiting.values()]
    waiting.clear()
    for (const callback of due) callback(now)
    await new Promise(resolve => setTimeout(resolve))
  }
}"""


def wait(page, seconds):
    """The page has to have been opened with CLOCK."""
    page.run("showFrame(0)")  # A game that has just begun counts from its first frame.
    for ms_left in range(round(seconds * 1000), 0, -LONGEST_FRAME_MS):
        page.run(f"showFrame({min(ms_left, LONGEST_FRAME_MS)})")


def choose(page, crypt):
    """Starts a new game in the crypt of this name, however many stars it has."""
    button = f'nav button[aria-label^="{crypt},"]'
    page.run(f"document.querySelector({json.dumps(button)}).click()")


def figures(page):
    """Gives the buckets in the cistern, the crypt and the drain."""
    texts = page.run("[...document.querySelectorAll('.buckets dd')].map(it => it.textContent)")
    return [int(text.replace(",", "")) for text in texts[:3]]


def is_flooding(page):
    return page.run("document.querySelector('#sluice').ariaPressed") == "true"


def is_paused(page):
    return page.run("document.querySelector('.caption').textContent").startswith("Paused")
