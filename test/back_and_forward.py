#!/usr/bin/env python3
"""Moves through a tab's history in the built page.

Chromium keeps an earlier visit in memory, and wakes it on Back. Stet's test browser loads it anew.
"""
import random, re, sys, time, traceback

sys.dont_write_bytecode = True
from support.page import open_page
from support.puzzles import PUZZLE_A


def an_erased_mark_stays_erased(page):
    page.enter_puzzle(PUZZLE_A)
    page.come_back()
    page.fill_in(2, "r5c3", "r5c3 r6c3")
    page.press("Check", "Keep going")
    for move in [lambda: page.go(-2), lambda: page.go(2), page.reload]:
        move()
        assert page.marks("r5c3") == "5 8" and page.tally("hidden_pair") == "1 find"


def an_entered_puzzle_keeps_its_list_and_hints(page):
    page.come_back()
    page.enter_puzzle(PUZZLE_A, "4r3c5")
    page.press("Hint", "Hint")
    for move in [lambda: page.go(-2), page.come_back]:
        move()
        assert page.marks("r3c5") == "1 3" and len(page.texts(".hint")) == 2
        assert "".join(page.texts(".printed")) == PUZZLE_A.replace(".", "")


def a_finished_position_is_not_asked_again(page):
    first = page.labels(".cell")
    page.come_back()
    page.press("Show me")
    page.go(-2)
    assert page.labels(".cell") != first and page.labels(".dots")[2] == "Missed"


def a_forgotten_puzzle_stays_forgotten(page):
    page.press("Show me")
    page.enter_puzzle(PUZZLE_A)
    page.press("Hint")
    page.come_back()
    page.forget_progress()
    page.go(-2)
    assert page.texts(".hint strong") == ["Naked pair. "] and not page.texts(".so-far, .dot[data-tip]")
    assert page.brought_back() == ["", ""]


def going_straight_back_keeps_the_typing(page):
    page.press("Enter a puzzle")
    page.fill_boxes(PUZZLE_A[:60])
    page.leave()
    page.go(-1)
    assert page.boxes() == [PUZZLE_A[:60], ""]


def going_straight_back_keeps_everything(page):
    """Even what a reload drops, and whether or not storage has room for it."""
    for is_full in [False, True]:
        if is_full:
            page.browser.fill_storage("sessionStorage")
        page.enter_puzzle(PUZZLE_A)
        page.fill_in(5, "r5c3", "r5c3 r6c3")
        for labels in [["Check", "Highlight 5"], ["Leave this puzzle", "Show me"], ["Patterns"]]:
            page.press(*labels)
            earlier = page.browser.run("document.body.innerHTML")
            page.leave()
            page.go(-1)
            assert page.browser.run("document.body.innerHTML") == earlier
        page.press("Practice")


def a_half_made_answer_does_not_follow_another_position(page):
    page.enter_puzzle(PUZZLE_A)
    page.fill_in(5, "r5c3", "r5c3 r6c3")
    page.press("Check", "Highlight 5")
    page.come_back()
    page.press("Show me", "Keep going")
    page.go(-2)
    assert not page.texts(".given, .refusal, .glow") and page.marks("r5c3") == "5 8"


def the_clock_and_the_slips_carry_on(page):
    for slips, said in [(0, "Right, in 0:(?!00|01)"), (1, "Right, after a hint or a slip")]:
        page.enter_puzzle(PUZZLE_A)
        page.come_back()
        time.sleep(3)
        if slips:
            page.fill_in(5, "r5c3", "r5c3 r6c3")
            page.press("Check")
        page.go(-2)
        page.fill_in(2, "r5c3", "r5c3 r6c3")
        page.press("Check")
        assert re.match(said, page.texts(".verdict")[0])


def forgetting_drops_a_finished_position_though_the_next_is_finished_too(page):
    page.press("Show me")
    page.come_back()
    page.forget_progress()
    page.press("Show me")
    page.go(-2)
    assert not page.texts(".account") and page.labels(".dots")[2] == "Missed"


def forgetting_drops_progress_that_was_never_saved(page):
    page.press("Show me", "Next position")
    page.browser.fill_storage("localStorage")
    page.press("Show me")
    assert len(page.texts(".dot.missed")) == 2
    page.come_back()
    page.forget_progress()
    page.go(-2)
    assert not page.texts(".dot.missed") and page.texts(".hint strong") == ["Naked pair. "]


def forgetting_drops_what_was_being_typed(page):
    page.press("Show me", "Enter a puzzle")
    page.fill_boxes(PUZZLE_A[:60])
    page.come_back()
    page.forget_progress()
    page.go(-2)
    assert page.boxes() == [] and page.brought_back() == ["", ""]


def the_latest_typing_can_be_had_in_any_visit(page):
    page.press("Enter a puzzle")
    page.fill_boxes(PUZZLE_A[:60])
    page.come_back()
    page.go(-2)
    assert page.brought_back() == [PUZZLE_A[:60], ""]
    page.go(2)
    page.enter_puzzle(PUZZLE_A, "4r3c5")
    page.go(-2)
    assert page.brought_back() == [PUZZLE_A, "4r3c5"]

    # Going straight Back hasn't closed the box.
    page.fill_boxes("123")
    page.leave()
    page.go(-1)
    page.fill_boxes("")
    assert page.brought_back() == [PUZZLE_A, "4r3c5"]


def forgetting_holds_when_storage_is_blocked(page):
    page.browser.run_before_each_load("""
        for (const area of ["localStorage", "sessionStorage"])
            Object.defineProperty(window, area, { get() { throw new DOMException("", "SecurityError") } })
    """)
    page.reload()
    page.enter_puzzle(PUZZLE_A)
    page.leave()
    page.go(-1)
    assert page.texts(".so-far")
    page.come_back()
    page.press("Show me")
    page.forget_progress()
    page.go(-2)
    assert not page.texts(".so-far")


def a_visit_that_is_woken_anyway_catches_up(page):
    """With no other site in between, and no messages, Chromium acts as another browser may."""
    silence = "BroadcastChannel.prototype.postMessage = () => {}"
    page.browser.run_before_each_load(silence)
    page.enter_puzzle(PUZZLE_A)
    page.visit("?again")
    page.press("Show me", "Keep going")

    # The visit may reload itself, and the browser can't be asked anything while it does.
    page.browser.run("setTimeout(() => history.back(), 100)")
    time.sleep(3)
    page.wait_until_drawn()
    assert page.marks("r5c3") == "5 8"


def a_step_that_could_not_be_saved_is_not_played_again(page):
    """A drill's longer name doesn't fit, so the position that was walked off is still saved."""
    page.press("Hint")
    first = page.labels(".cell")
    page.come_back()
    page.browser.fill_storage("sessionStorage")
    page.press("Patterns", "Drill Hidden triple")
    page.go(-2)
    assert page.labels(".cell") != first and page.labels(".dots")[2] == "Missed"


def play_in(page):
    """What the player can see of the position, its hints, the drill and the record."""
    return page.texts(".paper text, .hint, .drill, .account, .so-far, .mix li"), page.labels(".dots")


def play_a_move(page, rng):
    buttons = page.texts(".panel button:enabled")
    moves = ["Hint", "Show me", "Keep going", "Next position", "Leave this puzzle", "Back to the mix"]
    others = ["enter", "drill"] + (["forget"] if page.texts(".dot.missed") else [])
    move = rng.choice([it for it in moves if it in buttons] * 2 + others)
    if move == "enter":
        page.enter_puzzle(PUZZLE_A, rng.choice(["", "4r3c5"]))
    elif move == "drill":
        page.press("Patterns", "Drill " + rng.choice(["Pointing", "X-wing"]))
    elif move == "forget":
        page.forget_progress()
    else:
        page.press(move)


def moving_through_history_changes_nothing(page):
    """Whichever visit the tab goes to, and whatever was played in each, it shows the latest play."""
    rng = random.Random(1)
    visit, visits = 0, 1
    for _ in range(30):
        for _ in range(rng.randrange(4)):
            play_a_move(page, rng)
        earlier, drill = play_in(page), page.texts(".drill")
        is_dealt_and_finished = page.texts("#next.primary + button")

        # Chromium keeps six pages, and there's another site between each two visits.
        target = rng.randrange(min(visits + 1, 3))
        if target == visit:
            page.reload()
        elif target < visits:
            page.go(2 * (target - visit))
            visit = target
        else:
            page.come_back()
            visit, visits = visit + 1, visit + 2

        if is_dealt_and_finished:
            assert play_in(page)[1] == earlier[1] and page.texts(".drill") == drill
            assert not page.texts(".account, .so-far")
        else:
            assert play_in(page) == earlier


TESTS = [
    an_erased_mark_stays_erased,
    an_entered_puzzle_keeps_its_list_and_hints,
    a_finished_position_is_not_asked_again,
    a_forgotten_puzzle_stays_forgotten,
    going_straight_back_keeps_the_typing,
    going_straight_back_keeps_everything,
    a_half_made_answer_does_not_follow_another_position,
    the_clock_and_the_slips_carry_on,
    forgetting_drops_a_finished_position_though_the_next_is_finished_too,
    forgetting_drops_progress_that_was_never_saved,
    forgetting_drops_what_was_being_typed,
    the_latest_typing_can_be_had_in_any_visit,
    forgetting_holds_when_storage_is_blocked,
    a_visit_that_is_woken_anyway_catches_up,
    a_step_that_could_not_be_saved_is_not_played_again,
    moving_through_history_changes_nothing,
]


def main():
    failed = []
    with open_page() as page:
        for test in TESTS:
            page.start_afresh()
            try:
                test(page)
            except AssertionError:
                traceback.print_exc()
                failed.append(test.__name__)
    if failed:
        sys.exit("failed: " + ", ".join(failed))


if __name__ == "__main__":
    main()
