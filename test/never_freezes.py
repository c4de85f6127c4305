#!/usr/bin/env python3
"""Times the built page's answers to hard texts. Stet's own tests only have a simulated clock."""
import sys, time

sys.dont_write_bytecode = True
from support.page import open_page
from support.puzzles import PUZZLE_A

CASES = [
    (".....5.8....6.1.43..........1.5........1.6...3.......553.....61........4.........", "no solution"),
    (".....6....59.....82....8....45........3........6..3.54...325..6..................", "more than one"),
    ("..............3.85..1.2.......5.7.....4...1...9.......5......73..2.1........4...9", "Solved."),
    ("8..........36......7..9.2...5...7.......457.....1...3...1....68..85...1..9....4..", "None of the nine"),
    ("." * 81, "more than one"),
    # These were bred to make the search take as many steps as possible.
    (".....5.3....6.1.............1.5........1.6.8.4.......55......61........7...7....8", "no solution"),
    ("...6...1......1.37.....56..7..5.......51.6...2.....1..5......6.........8.8......3", "no solution"),
    ("....9.......8.....16........8..12...2.1.86................2.7.......3...6.9......", "more than one"),
    ("123456789" * 20_000, "cells"),
    (("1." * 40 + "\n") * 2_500, "cells"),
]

# Each of these erases the 2 in r5c3 of puzzle A.
LONG_LISTS = [
    "2r5c3 " * 30_000,
    "2r5c3," * 30_000,
    "2" * 100_000 + "r5c3",
    "123456789r1c3 " * 30_000 + "2r5c3",
]


def start_in_time(page, text, erased=""):
    """Returns what the page then says."""
    if not page.boxes():
        page.press("Enter a puzzle")
    start = time.monotonic()
    page.start_puzzle(text, erased)
    seconds = time.monotonic() - start
    print(f"{seconds:.2f} s for {(erased or text)[:81]!r}")
    assert seconds < 2
    return (page.texts(".problem") or page.texts(".panel"))[0]


def main():
    with open_page() as page:
        for text, expected in CASES:
            said = start_in_time(page, text)
            assert expected in said, said
        for erased in LONG_LISTS:
            said = start_in_time(page, PUZZLE_A, erased)
            assert "Wrote 16 digits." in said, said
            assert page.marks("r5c3") == "3 5 8"
        said = start_in_time(page, PUZZLE_A, "x" * 100_000)
        assert "x…” isn't" in said, said


if __name__ == "__main__":
    main()
