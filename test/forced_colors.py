#!/usr/bin/env python3
"""Looks at the built page with forced colors, which Stet's test browser can't turn on.

It compares pictures of parts of the page.
"""
import itertools, json, sys, time

sys.dont_write_bytecode = True
from support.chromium import browser_and_site

POSITION = "1hgdbc569492g561c8c561h924gec964g8b1g64b1hiec218i356g4h4c5ibg169g5c614h2621hgdci5"
PUZZLE = "..96723..8......1..5.........63....5...4.7...1....92.........3..8......6..42839.."
OUTCOMES = ["quick", "slow", "overlooked", "helped", "missed"]


def pictures(browser, boxes):
    """For each [name, rectangle] that the script `boxes` gives, its name and its pixels' grays."""
    time.sleep(1)  # The bars slide to their widths.
    png = browser.call("Page.captureScreenshot")["data"]
    found = browser.run(f"""(async () => {{
        const bytes = Uint8Array.from(atob({png!r}), letter => letter.charCodeAt(0))
        const image = await createImageBitmap(new Blob([bytes]))
        const canvas = new OffscreenCanvas(image.width, image.height).getContext("2d")
        canvas.drawImage(image, 0, 0)
        return ({boxes}).map(([name, {{ x, y, width, height }}]) => {{
            const {{ data }} = canvas.getImageData(...[x, y, width, height].map(Math.round))
            return [name, Array.from({{ length: data.length / 4 }}, (_, at) =>
                0.3 * data[at * 4] + 0.59 * data[at * 4 + 1] + 0.11 * data[at * 4 + 2])]
        }})
    }})()""")
    assert found, f"nothing matches {boxes}"
    return found


def elements(selector):
    matches = f"[...document.querySelectorAll({selector!r})]"
    return matches + ".map(it => [it.className, it.getBoundingClientRect()])"


def texts(selector):
    return f"""[...document.querySelectorAll({selector!r})]
        .flatMap(it => [...it.childNodes])
        .filter(node => node.nodeType == Node.TEXT_NODE && node.data.trim())
        .map(node => {{
            const range = document.createRange()
            range.selectNode(node)
            return [node.data, range.getBoundingClientRect()]
        }})"""


# These go by lightness, so that a difference of hue alone doesn't count.
def is_legible(grays):
    return max(grays) - min(grays) > 110


def differ(one, other):
    return sum(abs(a - b) > 80 for a, b in zip(one, other)) >= 6


def faults(browser):
    browser.wait_for(".mix")

    # The first row has each outcome, and the second has none.
    dots = pictures(browser, elements(".mix .dot"))[: len(OUTCOMES) + 1]
    for (name, grays), (other_name, other_grays) in itertools.combinations(dots, 2):
        if not differ(grays, other_grays):
            yield f"{name!r} looks like {other_name!r}"

    bars = pictures(browser, elements(".mix .bar"))
    if not differ(bars[0][1], bars[1][1]):
        yield "a bar of 49% looks like one of 17%"

    # Between them, these steps turn on each kind of button that stays pressed.
    answer = ['[aria-label="Highlight 5"]', "#r9c4"], ['[aria-label="Erase 9"]', "#r5c4"]
    check, hint, show_me = (f".buttons button:nth-child({place})" for place in (1, 3, 4))
    for clicks in [*answer, [check, hint], [show_me]]:
        for selector in clicks:
            browser.click(selector)

        # Forced colors leave the grid's drawing alone, and a disabled button is meant to be faint.
        for name, grays in pictures(browser, texts("body :not(svg *, :disabled, .sr-only)")):
            if not is_legible(grays):
                yield f"{name!r} can't be read"

    browser.click(".enter")
    browser.start_puzzle("x")
    for name, grays in pictures(browser, texts(".entry :is(h2, p, label, span, button)")):
        if not is_legible(grays):
            yield f"{name!r} can't be read"

    # Only a digit that's just been written has anything drawn beside it.
    browser.start_puzzle(PUZZLE)
    margins = pictures(browser, """[...document.querySelectorAll('[aria-label*="filled"]')].map(it => {
        const { x, y, width } = it.getBoundingClientRect()
        return [it.ariaDescription, { x: x + width * 0.06, y: y + width / 2, width: width / 8, height: 2 }]
    })""")
    if [name for name, grays in margins if is_legible(grays)] != ["Just written"] * 16:
        yield "the digits that were just written don't stand out"


def main():
    progress = json.dumps({"records": [["pointing", {"recent": OUTCOMES}]]})
    saved = f"localStorage.progress = {progress!r}\n"
    saved += f"sessionStorage.round = {json.dumps({'position': POSITION})!r}"
    found = []
    with browser_and_site() as (browser, site):
        browser.call("Page.addScriptToEvaluateOnNewDocument", source=saved)
        for scheme in ["light", "dark"]:
            media = {"forced-colors": "active", "prefers-color-scheme": scheme}
            features = [{"name": name, "value": value} for name, value in media.items()]
            browser.call("Emulation.setEmulatedMedia", features=features)
            browser.call("Page.navigate", url=f"{site}?{scheme}")
            found += [f"{scheme}: {fault}" for fault in dict.fromkeys(faults(browser))]
    if found:
        sys.exit("\n".join(found))


if __name__ == "__main__":
    main()
