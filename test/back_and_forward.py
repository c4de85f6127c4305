#!/usr/bin/env python3
"""Moves through a tab's history in the built page.

Chromium keeps an earlier visit in memory, and wakes it on Back. Stet's test browser loads it anew.
"""
import random, re, sys, time, traceback

sys.dont_write_bytecode = True
from support.chromium import browser_and_site

A = "..96723..8......1..5.........63....5...4.7...1....92.........3..8......6..42839.."


class Tab:
    """A new tab, on its first visit to the page, in a browser that has no progress."""

    def __init__(self, browser, site):
        self.browser, self.site = browser, site
        browser.open_tab()
        browser.call("Storage.clearDataForOrigin", origin=site.rstrip("/"), storageTypes="all")
        self.load("Page.navigate", url=site)

    def __getattr__(self, name):
        return getattr(self.browser, name)

    def load(self, method, **params):
        self.navigate(method, **params)
        self.wait_for(".panel")
        self.settle()

    def leave(self):
        self.navigate("Page.navigate", url=self.site.replace("127.0.0.1", "localhost") + "icon.svg")

    def come_back(self):
        self.leave()
        self.load("Page.navigate", url=self.site)

    def go(self, steps):
        """Presses Forward this many times, or Back if it's negative, to reach another visit."""
        for _ in range(abs(steps)):
            history = self.call("Page.getNavigationHistory")
            entry = history["entries"][history["currentIndex"] + (1 if steps > 0 else -1)]
            self.navigate("Page.navigateToHistoryEntry", entryId=entry["id"])
        self.wait_for(".desk")
        self.settle()

    def enter(self, erased=""):
        self.press("Enter a puzzle")
        self.start_puzzle(A, erased)

    def forget(self):
        self.press("Patterns", "Forget my progress", "Forget it", "Practice")

    def fill_storage(self, area="sessionStorage"):
        self.run(f"""for (let size = 1 << 23; size >= 1; size >>= 1) {{
            try {{ {area}.filler = ({area}.filler ?? "") + "x".repeat(size) }} catch {{}}
        }}""")

    def labels(self, selector):
        return self.run(f"[...document.querySelectorAll({selector!r})].map(it => it.ariaLabel)")

    def marks(self, cell):
        return self.labels(f"#{cell}")[0].removeprefix(f"{cell}, marked ")

    def boxes(self):
        return self.run("[...document.querySelectorAll('textarea')].map(it => it.value)")

    def brought_back(self):
        """Opens the box if it's closed, and returns what it can bring back."""
        if not self.boxes():
            self.press("Enter a puzzle")
        if "Bring back what I typed" in self.texts("button"):
            self.press("Bring back what I typed")
        return self.boxes()

    def tally(self, technique):
        self.press("Patterns")
        said = self.texts(f"#lesson-{technique} .tally")[0]
        self.press("Practice")
        return said


def an_erased_mark_stays_erased(tab):
    tab.enter()
    tab.come_back()
    tab.fill_in(2, "r5c3", "r5c3 r6c3")
    tab.press("Check", "Keep going")
    for move in [lambda: tab.go(-2), lambda: tab.go(2), lambda: tab.load("Page.reload")]:
        move()
        assert tab.marks("r5c3") == "5 8" and tab.tally("hidden_pair") == "1 find"


def an_entered_puzzle_keeps_its_list_and_hints(tab):
    tab.come_back()
    tab.enter("4r3c5")
    tab.press("Hint", "Hint")
    for move in [lambda: tab.go(-2), tab.come_back]:
        move()
        assert tab.marks("r3c5") == "1 3" and len(tab.texts(".hint")) == 2
        assert "".join(tab.texts(".printed")) == A.replace(".", "")


def a_finished_position_is_not_asked_again(tab):
    first = tab.labels(".cell")
    tab.come_back()
    tab.press("Show me")
    tab.go(-2)
    assert tab.labels(".cell") != first and tab.labels(".dots")[2] == "Missed"


def a_forgotten_puzzle_stays_forgotten(tab):
    tab.press("Show me")
    tab.enter()
    tab.press("Hint")
    tab.come_back()
    tab.forget()
    tab.go(-2)
    assert tab.texts(".hint strong") == ["Naked pair. "] and not tab.texts(".so-far, .dot[data-tip]")
    assert tab.brought_back() == ["", ""]


def going_straight_back_keeps_the_typing(tab):
    tab.press("Enter a puzzle")
    tab.fill_boxes(A[:60])
    tab.leave()
    tab.go(-1)
    assert tab.boxes() == [A[:60], ""]


def going_straight_back_keeps_everything(tab):
    """Even what a reload drops, and whether or not storage has room for it."""
    for is_full in [False, True]:
        if is_full:
            tab.fill_storage()
        tab.enter()
        tab.fill_in(5, "r5c3", "r5c3 r6c3")
        for labels in [["Check", "Highlight 5"], ["Leave this puzzle", "Show me"], ["Patterns"]]:
            tab.press(*labels)
            earlier = tab.run("document.body.innerHTML")
            tab.leave()
            tab.go(-1)
            assert tab.run("document.body.innerHTML") == earlier
        tab.press("Practice")


def a_half_made_answer_does_not_follow_another_position(tab):
    tab.enter()
    tab.fill_in(5, "r5c3", "r5c3 r6c3")
    tab.press("Check", "Highlight 5")
    tab.come_back()
    tab.press("Show me", "Keep going")
    tab.go(-2)
    assert not tab.texts(".given, .refusal, .glow") and tab.marks("r5c3") == "5 8"


def the_clock_and_the_slips_carry_on(tab):
    for slips, said in [(0, "Right, in 0:(?!00|01)"), (1, "Right, after a hint or a slip")]:
        tab.enter()
        tab.come_back()
        time.sleep(3)
        if slips:
            tab.fill_in(5, "r5c3", "r5c3 r6c3")
            tab.press("Check")
        tab.go(-2)
        tab.fill_in(2, "r5c3", "r5c3 r6c3")
        tab.press("Check")
        assert re.match(said, tab.texts(".verdict")[0])


def forgetting_drops_a_finished_position_though_the_next_is_finished_too(tab):
    tab.press("Show me")
    tab.come_back()
    tab.forget()
    tab.press("Show me")
    tab.go(-2)
    assert not tab.texts(".account") and tab.labels(".dots")[2] == "Missed"


def forgetting_drops_progress_that_was_never_saved(tab):
    tab.press("Show me", "Next position")
    tab.fill_storage("localStorage")
    tab.press("Show me")
    assert len(tab.texts(".dot.missed")) == 2
    tab.come_back()
    tab.forget()
    tab.go(-2)
    assert not tab.texts(".dot.missed") and tab.texts(".hint strong") == ["Naked pair. "]


def forgetting_drops_what_was_being_typed(tab):
    tab.press("Show me", "Enter a puzzle")
    tab.fill_boxes(A[:60])
    tab.come_back()
    tab.forget()
    tab.go(-2)
    assert tab.boxes() == [] and tab.brought_back() == ["", ""]


def the_latest_typing_can_be_had_in_any_visit(tab):
    tab.press("Enter a puzzle")
    tab.fill_boxes(A[:60])
    tab.come_back()
    tab.go(-2)
    assert tab.brought_back() == [A[:60], ""]
    tab.go(2)
    tab.enter("4r3c5")
    tab.go(-2)
    assert tab.brought_back() == [A, "4r3c5"]

    # Going straight Back hasn't closed the box.
    tab.fill_boxes("123")
    tab.leave()
    tab.go(-1)
    tab.fill_boxes("")
    tab.settle()
    assert tab.brought_back() == [A, "4r3c5"]


def forgetting_holds_when_storage_is_blocked(tab):
    tab.call("Page.addScriptToEvaluateOnNewDocument", source="""
        for (const area of ["localStorage", "sessionStorage"])
            Object.defineProperty(window, area, { get() { throw new DOMException("", "SecurityError") } })
    """)
    tab.load("Page.reload")
    tab.enter()
    tab.leave()
    tab.go(-1)
    assert tab.texts(".so-far")
    tab.come_back()
    tab.press("Show me")
    tab.forget()
    tab.go(-2)
    assert not tab.texts(".so-far")


def a_visit_that_is_woken_anyway_catches_up(tab):
    """With no other site in between, and no messages, Chromium acts as another browser may."""
    silence = "BroadcastChannel.prototype.postMessage = () => {}"
    tab.call("Page.addScriptToEvaluateOnNewDocument", source=silence)
    tab.enter()
    tab.load("Page.navigate", url=tab.site + "?again")
    tab.press("Show me", "Keep going")

    # The visit may reload itself, and the browser can't be asked anything while it does.
    tab.run("setTimeout(() => history.back(), 100)")
    time.sleep(3)
    tab.wait_for(".panel")
    assert tab.marks("r5c3") == "5 8"


def a_step_that_could_not_be_saved_is_not_played_again(tab):
    """A drill's longer name doesn't fit, so the position that was walked off is still saved."""
    tab.press("Hint")
    first = tab.labels(".cell")
    tab.come_back()
    tab.fill_storage()
    tab.press("Patterns", "Drill Hidden triple")
    tab.go(-2)
    assert tab.labels(".cell") != first and tab.labels(".dots")[2] == "Missed"


def play_in(tab):
    """What the player can see of the position, its hints, the drill and the record."""
    return tab.texts(".paper text, .hint, .drill, .account, .so-far, .mix li"), tab.labels(".dots")


def play_a_move(tab, rng):
    buttons = tab.texts(".panel button:enabled")
    moves = ["Hint", "Show me", "Keep going", "Next position", "Leave this puzzle", "Back to the mix"]
    others = ["enter", "drill"] + (["forget"] if tab.texts(".dot.missed") else [])
    move = rng.choice([it for it in moves if it in buttons] * 2 + others)
    if move == "enter":
        tab.enter(rng.choice(["", "4r3c5"]))
    elif move == "drill":
        tab.press("Patterns", "Drill " + rng.choice(["Pointing", "X-wing"]))
    elif move == "forget":
        tab.forget()
    else:
        tab.press(move)


def moving_through_history_changes_nothing(tab):
    """Whichever visit the tab goes to, and whatever was played in each, it shows the latest play."""
    rng = random.Random(1)
    visit, visits = 0, 1
    for _ in range(30):
        for _ in range(rng.randrange(4)):
            play_a_move(tab, rng)
        earlier, drill = play_in(tab), tab.texts(".drill")
        is_dealt_and_finished = tab.texts("#next.primary + button")

        # Chromium keeps six pages, and there's another site between each two visits.
        target = rng.randrange(min(visits + 1, 3))
        if target == visit:
            tab.load("Page.reload")
        elif target < visits:
            tab.go(2 * (target - visit))
            visit = target
        else:
            tab.come_back()
            visit, visits = visit + 1, visit + 2

        if is_dealt_and_finished:
            assert play_in(tab)[1] == earlier[1] and tab.texts(".drill") == drill
            assert not tab.texts(".account, .so-far")
        else:
            assert play_in(tab) == earlier


TESTS = [
    an_erased_mark_stays_erased,
    an_entered_puzzle_keeps_its_list_and_hints,
    a_finished_position_is_not_asked_again,
    a_forgotten_puzzle_stays_forgotten,
    going_straight_back_keeps_the_typing,
    going_straight_back_keeps_everything,
    a_half_made_answer_does_not_follow_another_position,
    the_clock_and_the_slips_carry_on,
    forgetting_drops_a_finished_position_though_the_next_is_finished_too,
    forgetting_drops_progress_that_was_never_saved,
    forgetting_drops_what_was_being_typed,
    the_latest_typing_can_be_had_in_any_visit,
    forgetting_holds_when_storage_is_blocked,
    a_visit_that_is_woken_anyway_catches_up,
    a_step_that_could_not_be_saved_is_not_played_again,
    moving_through_history_changes_nothing,
]


def main():
    failed = []
    with browser_and_site() as (browser, site):
        for test in TESTS:
            try:
                test(Tab(browser, site))
            except AssertionError:
                traceback.print_exc()
                failed.append(test.__name__)
    if failed:
        sys.exit("failed: " + ", ".join(failed))


if __name__ == "__main__":
    main()
