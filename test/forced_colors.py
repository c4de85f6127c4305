#!/usr/bin/env python3
"""Looks at the built page with forced colors, which Stet's test browser can't turn on.

It compares pictures of parts of the page.
"""
import itertools, json, sys, time

sys.dont_write_bytecode = True
from support.page import open_page
from support.puzzles import MANY_WAYS, PUZZLE_A

OUTCOMES = ["quick", "slow", "overlooked", "helped", "missed"]


def pictures(browser, boxes):
    """For each [name, rectangle] that the script `boxes` gives, its name and its pixels' grays."""
    time.sleep(1)  # The bars slide to their widths.
    png = browser.call("Page.captureScreenshot")["data"]
    found = browser.run(f"""(async () => {{
        const bytes = Uint8Array.from(atob({png!r}), letter => letter.charCodeAt(0))
        const image = await createImageBitmap(new Blob([bytes]))
        const canvas = new OffscreenCanvas(image.width, image.height).getContext("2d")
        canvas.drawImage(image, 0, 0)
        return ({boxes}).map(([name, {{ x, y, width, height }}]) => {{
            const {{ data }} = canvas.getImageData(...[x, y, width, height].map(Math.round))
            return [name, Array.from({{ length: data.length / 4 }}, (_, at) =>
                0.3 * data[at * 4] + 0.59 * data[at * 4 + 1] + 0.11 * data[at * 4 + 2])]
        }})
    }})()""")
    assert found, f"nothing matches {boxes}"
    return found


def elements(selector):
    matches = f"[...document.querySelectorAll({selector!r})]"
    return matches + ".map(it => [it.className, it.getBoundingClientRect()])"


def texts(selector):
    return f"""[...document.querySelectorAll({selector!r})]
        .flatMap(it => [...it.childNodes])
        .filter(node => node.nodeType == Node.TEXT_NODE && node.data.trim())
        .map(node => {{
            const range = document.createRange()
            range.selectNode(node)
            return [node.data, range.getBoundingClientRect()]
        }})"""


# These go by lightness, so that a difference of hue alone doesn't count.
def is_legible(grays):
    return max(grays) - min(grays) > 110


def differ(one, other):
    return sum(abs(a - b) > 80 for a, b in zip(one, other)) >= 6


def illegible(browser, selector):
    for name, grays in pictures(browser, texts(selector)):
        if not is_legible(grays):
            yield f"{name!r} can't be read"


def faults(page):
    browser = page.browser

    # The first row has each outcome, and the second has none.
    dots = pictures(browser, elements(".mix .dot"))[: len(OUTCOMES) + 1]
    for (name, grays), (other_name, other_grays) in itertools.combinations(dots, 2):
        if not differ(grays, other_grays):
            yield f"{name!r} looks like {other_name!r}"

    bars = pictures(browser, elements(".mix .bar"))
    if not differ(bars[0][1], bars[1][1]):
        yield "a bar of 49% looks like one of 17%"

    # Between them, these steps turn on each kind of button that stays pressed.
    steps = [(["Highlight 5"], "r9c4"), (["Erase 9"], "r5c4"), (["Check", "Hint"], ""), (["Show me"], "")]
    for labels, cells in steps:
        page.press(*labels)
        page.tap_cells(cells)

        # Forced colors leave the grid's drawing alone, and a disabled button is meant to be faint.
        yield from illegible(browser, "body :not(svg *, :disabled, .sr-only)")

    page.enter_puzzle("x")
    yield from illegible(browser, ".entry :is(h2, p, label, span, button)")

    # Only a digit that's just been written has anything drawn beside it.
    page.start_puzzle(PUZZLE_A)
    margins = pictures(browser, """[...document.querySelectorAll('[aria-label*="filled"]')].map(it => {
        const { x, y, width } = it.getBoundingClientRect()
        return [it.ariaDescription, { x: x + width * 0.06, y: y + width / 2, width: width / 8, height: 2 }]
    })""")
    if [name for name, grays in margins if is_legible(grays)] != ["Just written"] * 16:
        yield "the digits that were just written don't stand out"


def main():
    progress = json.dumps({"records": [["pointing", {"recent": OUTCOMES}]]})
    found = []
    with open_page() as page:
        for scheme in ["light", "dark"]:
            media = {"forced-colors": "active", "prefers-color-scheme": scheme}
            features = [{"name": name, "value": value} for name, value in media.items()]
            page.browser.call("Emulation.setEmulatedMedia", features=features)
            page.reload_with(progress, position=MANY_WAYS)
            found += [f"{scheme}: {fault}" for fault in dict.fromkeys(faults(page))]
    if found:
        sys.exit("\n".join(found))


if __name__ == "__main__":
    main()
