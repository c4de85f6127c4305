#!/usr/bin/env python3
"""Checks that each position and each reply comes in sight with the whole grid, in any window that's
as large as a phone's.

It tries both sides of every size at which the built styles change, and sizes drawn at random. An
argument says how many of those to draw. Stet's own tests take too long for so many windows.
"""
import random, re, sys
from concurrent.futures import ProcessPoolExecutor

sys.dont_write_bytecode = True
from support.page import open_page
from support.puzzles import MANY_WAYS, PUZZLE_A

# Most of the time goes on waiting for frames, so the windows are shared out.
BROWSERS = 2

# Swordfish has the longest hint, and the longest explanation is for using it when there's an easier way.
SWORDFISH = "8IGFad3B546C52Ig8aaBeC7H9FDgcH95bda6e1Fdhgb3i2dia36hegce4h9aFgbi7ab63e486h2gdeaI3"

# What's hidden or cut off, of the matches and the grid, or of the matches alone if they're in the entry box.
OUT_OF_SIGHT = """selector => {
    const matches = [...document.querySelectorAll(selector)]
    const dialog = document.querySelector("#entry")
    const frame = dialog?.getBoundingClientRect() ?? { left: 0, top: 0, right: Infinity, bottom: Infinity }
    const { clientWidth, clientHeight } = document.documentElement
    const grid = document.querySelector(".paper").getBoundingClientRect()
    const is_cut = box => box.left < Math.max(frame.left, 0) - 0.5 || box.top < Math.max(frame.top, 0) - 0.5
        || box.right > Math.min(frame.right, clientWidth) + 0.5
        || box.bottom > Math.min(frame.bottom, clientHeight) + 0.5
    const is_on_grid = box => !dialog && box.left < grid.right && box.top < grid.bottom - 0.5
    return [
        !matches.length && "it isn't there",
        matches.map(it => it.getBoundingClientRect()).some(box => is_cut(box) || is_on_grid(box)) && "it's hidden",
        !dialog && is_cut(grid) && "the grid is cut off",
        grid.width < 320 && "the grid is too small to read",
    ].filter(Boolean)
}"""


def sizes(browser, drawn):
    rules = "[...document.styleSheets].flatMap(it => [...it.cssRules])"
    media = browser.run(rules + ".map(it => it.media?.mediaText).join(' ')")
    limits = re.findall(r"\((width|height) ([<>]=?) (\d+)px\)", media)
    assert 0 < len(limits) == media.count("px"), f"write each limit as in site/layouts.css: {media}"

    def edges(side, others):
        lasts = {int(limit) - (sign in ("<", ">=")) for which, sign, limit in limits if which == side}
        return sorted(lasts | {last + 1 for last in lasts} | others)

    def is_promised(size):
        return size[0] >= 390 and size[1] >= 664 or size[0] >= 667 and size[1] >= 375

    widths, heights = edges("width", {390, 667, 1366}), edges("height", {375, 664})
    found = [(width, height) for width in widths for height in heights]
    found += [(667, 666), (667, 667)]  # The window turns upright.
    rng = random.Random(1)
    at_random = [(rng.randint(390, 1100), rng.randint(375, 1100)) for _ in range(drawn * 3)]
    return list(filter(is_promised, found)) + list(filter(is_promised, at_random))[:drawn]


def replies(page):
    """Plays, and gives a selector for what each step has brought."""
    browser = page.browser

    def press_from_afar(label, top):
        browser.run(f"scrollTo(0, {top})")
        page.press(label)
        browser.settle()

    page.reload_with("unreadable", position=SWORDFISH, drilled="swordfish", has_free_hint=False)
    yield ".parts"
    page.tap_cells("r6c3")
    yield ".picker button"
    page.press("Erase 5")
    browser.run("document.querySelectorAll('.cell[aria-label*=marked]').forEach(it => it.click())")
    browser.settle()
    for label, reply in [("Check", ".refusal"), ("Hint", "#technique-hint"), ("Hint", "#place-hint")]:
        press_from_afar(label, 9999)
        yield reply

    page.reload_with("unreadable", position=MANY_WAYS, drilled="pointing")
    yield ".hint"
    page.fill_in(7, "r1c2", "r2c4 r2c8 r6c4 r6c8 r8c2 r8c4 r8c8")
    press_from_afar("Check", 0)
    yield ".account, .onward"
    press_from_afar("Keep going", 9999)
    yield ".account, .onward"
    press_from_afar("Next position", 9999)
    yield ".parts, .hint"

    page.enter_puzzle(PUZZLE_A, "W" * 50 + "\ufdfd")
    yield ".entry :is(textarea, button, .problem)"
    page.start_puzzle(PUZZLE_A)
    browser.settle()
    yield ".parts, .so-far"

    # It's a new position even if it's the same one again.
    press_from_afar("Enter a puzzle", 9999)
    page.press("Start")
    yield ".entry :is(textarea, button, .problem)"
    page.start_puzzle(PUZZLE_A)
    browser.settle()
    yield ".parts, .so-far"
    press_from_afar("Leave this puzzle", 9999)
    yield ".parts"


def faults_in_share(share):
    found = []
    with open_page() as page:
        browser = page.browser
        for width, height in sizes(browser, int(sys.argv[1]) if sys.argv[1:] else 4)[share::BROWSERS]:
            metrics = dict(width=width, height=height, deviceScaleFactor=1, mobile=False)
            browser.call("Emulation.setDeviceMetricsOverride", **metrics)
            for step, reply in enumerate(replies(page), 1):
                faults = browser.run(f"({OUT_OF_SIGHT})({reply!r})")
                found += [f"{width} by {height}, step {step}, {reply}: {fault}" for fault in faults]
    return found


def main():
    with ProcessPoolExecutor(BROWSERS) as pool:
        found = sum(pool.map(faults_in_share, range(BROWSERS)), [])
    if found:
        sys.exit("\n".join(found))


if __name__ == "__main__":
    main()
