#!/usr/bin/env python3
"""Times the built page's answers to hard texts. Stet's own tests only have a simulated clock."""
import sys, time

sys.dont_write_bytecode = True
from support.chromium import browser_and_site

CASES = [
    (".....5.8....6.1.43..........1.5........1.6...3.......553.....61........4.........", "no solution"),
    (".....6....59.....82....8....45........3........6..3.54...325..6..................", "more than one"),
    ("..............3.85..1.2.......5.7.....4...1...9.......5......73..2.1........4...9", "Solved."),
    ("8..........36......7..9.2...5...7.......457.....1...3...1....68..85...1..9....4..", "None of the nine"),
    ("." * 81, "more than one"),
    # These were bred to make the search take as many steps as possible.
    (".....5.3....6.1.............1.5........1.6.8.4.......55......61........7...7....8", "no solution"),
    ("...6...1......1.37.....56..7..5.......51.6...2.....1..5......6.........8.8......3", "no solution"),
    ("....9.......8.....16........8..12...2.1.86................2.7.......3...6.9......", "more than one"),
    ("123456789" * 20_000, "cells"),
    (("1." * 40 + "\n") * 2_500, "cells"),
]


def main():
    with browser_and_site() as (browser, site):
        browser.call("Page.navigate", url=site)
        for text, expected in CASES:
            browser.click(".enter")
            start = time.monotonic()
            browser.start_puzzle(text)
            seconds = time.monotonic() - start
            said = browser.run("(document.querySelector('.problem') ?? document.querySelector('.panel')).textContent")
            print(f"{seconds:.2f} s for {text[:81]!r}")
            assert expected in said, said
            assert seconds < 2


if __name__ == "__main__":
    main()
