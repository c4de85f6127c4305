#!/usr/bin/env python3
"""Moves through a tab's history in the built page.

Chromium keeps an earlier visit in memory, and wakes it on Back. Stet's test browser loads it anew.
"""
import sys, traceback

sys.dont_write_bytecode = True
from support.chromium import browser_and_site

A = "..96723..8......1..5.........63....5...4.7...1....92.........3..8......6..42839.."


class Tab:
    """A new tab, on its first visit to the page, in a browser that has no progress."""

    def __init__(self, browser, site):
        self.browser, self.site = browser, site
        browser.open_tab()
        browser.call("Storage.clearDataForOrigin", origin=site.rstrip("/"), storageTypes="all")
        self.load("Page.navigate", url=site)

    def __getattr__(self, name):
        return getattr(self.browser, name)

    def load(self, method, **params):
        self.navigate(method, **params)
        self.wait_for(".panel")
        self.run("window.hasBeenSeen = true")
        self.settle()

    def leave(self):
        self.navigate("Page.navigate", url=self.site.replace("127.0.0.1", "localhost") + "icon.svg")

    def come_back(self):
        self.leave()
        self.load("Page.navigate", url=self.site)

    def go(self, steps):
        """Presses Forward this many times, or Back if it's negative, to reach another visit."""
        for _ in range(abs(steps)):
            history = self.call("Page.getNavigationHistory")
            entry = history["entries"][history["currentIndex"] + (1 if steps > 0 else -1)]
            self.navigate("Page.navigateToHistoryEntry", entryId=entry["id"])
        assert self.run("window.hasBeenSeen"), "Chromium didn't keep this visit in memory"

    def enter(self, erased=""):
        self.press("Enter a puzzle")
        self.start_puzzle(A, erased)

    def forget(self):
        self.press("Patterns", "Forget my progress", "Forget it", "Practice")

    def labels(self, selector):
        return self.run(f"[...document.querySelectorAll({selector!r})].map(it => it.ariaLabel)")

    def marks(self, cell):
        return self.labels(f"#{cell}")[0].removeprefix(f"{cell}, marked ")

    def boxes(self):
        return self.run("[...document.querySelectorAll('textarea')].map(it => it.value)")

    def tally(self, technique):
        self.press("Patterns")
        said = self.texts(f"#lesson-{technique} .tally")[0]
        self.press("Practice")
        return said


def an_erased_mark_stays_erased(tab):
    tab.enter()
    tab.come_back()
    tab.fill_in(2, "r5c3", "r5c3 r6c3")
    tab.press("Check", "Keep going")
    for move in [lambda: tab.go(-2), lambda: tab.go(2), lambda: tab.load("Page.reload")]:
        move()
        assert tab.marks("r5c3") == "5 8" and tab.tally("hidden_pair") == "1 find"


def an_entered_puzzle_keeps_its_list_and_hints(tab):
    tab.come_back()
    tab.enter("4r3c5")
    tab.press("Hint", "Hint")
    for move in [lambda: tab.go(-2), tab.come_back]:
        move()
        assert tab.marks("r3c5") == "1 3" and len(tab.texts(".hint")) == 2
        assert "".join(tab.texts(".printed")) == A.replace(".", "")


def a_finished_position_is_not_asked_again(tab):
    first = tab.labels(".cell")
    tab.come_back()
    tab.press("Show me")
    tab.go(-2)
    assert tab.labels(".cell") != first and tab.labels(".dots")[2] == "Missed"


def a_forgotten_puzzle_stays_forgotten(tab):
    tab.press("Show me")
    tab.enter()
    tab.press("Hint")
    tab.come_back()
    tab.forget()
    tab.go(-2)
    assert tab.texts(".hint strong") == ["Naked pair. "] and not tab.texts(".so-far, .dot[data-tip]")


def going_straight_back_keeps_the_typing(tab):
    tab.press("Enter a puzzle")
    tab.fill_boxes(A[:60])
    tab.leave()
    tab.go(-1)
    assert tab.boxes() == [A[:60], ""]


TESTS = [
    an_erased_mark_stays_erased,
    an_entered_puzzle_keeps_its_list_and_hints,
    a_finished_position_is_not_asked_again,
    a_forgotten_puzzle_stays_forgotten,
    going_straight_back_keeps_the_typing,
]


def main():
    failed = []
    with browser_and_site() as (browser, site):
        for test in TESTS:
            try:
                test(Tab(browser, site))
            except AssertionError:
                traceback.print_exc()
                failed.append(test.__name__)
    if failed:
        sys.exit("failed: " + ", ".join(failed))


if __name__ == "__main__":
    main()
