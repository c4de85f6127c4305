import test_tabs { BrowserTab, TabStorageArea, css, open_tab }
import ../helpers {
  LoneVisit, current_exercise, enter_puzzle, forget_progress, give_answer, is_told_of_loss, mix,
  one_miss, one_quick_dot, open_on, open_unreadable, outcomes, start_drill,
}
import ../rules/helpers as positions { exercise_of, many_ways, puzzle_a, puzzle_b }
import ../visits { Visits }

with test_tabs, Visits = LoneVisit {}

test "progress is only forgotten once that's been confirmed" {
  tab = open_on(many_ways)
  give_answer(tab, 9, "r9c4", "r5c4 r6c4")
  tab.click("Patterns")
  tab.click("Forget my progress")
  tab.click("Cancel")
  expect tab.texts(css(".tally"))[0] == "1 find, best 0:00"
  tab.click("Forget my progress")
  tab.click("Forget it")
  expect tab.texts(css(".tally"))[0] == "Not found yet" and tab.is_disabled("Forget my progress")
}

test "declining to forget keeps the position and its hint" {
  tab = open_on(many_ways, progress: one_quick_dot)
  tab.click("Hint")
  earlier = tab.screen()
  for label in ["Patterns", "Forget my progress", "Cancel", "Practice"] { tab.click(label) }
  expect tab.screen() == earlier and tab.texts(css(".hint strong")) == ["Pointing."]
}

test "a hint that was taken before forgetting isn't a miss afterward" {
  tab = open_on(many_ways, progress: one_quick_dot)
  tab.click("Hint")
  forget_progress(tab)
  expect tab.texts(css(".hint strong")) == ["Naked pair."] and tab.count(css(".drill")) == 0
  start_drill(tab, "X-wing")
  expect tab.count(css(".dot[data-tip]")) == 0 and mix(tab) == "25% 25% 25% 25%"
}

test "forgetting the progress leaves another tab's position and hints as they are" {
  presses = each(0..=1)
  (tab, other) = (open_on(many_ways, progress: one_quick_dot), open_on(many_ways))
  for _ in 0..presses { tab.click("Hint") }
  forget_progress(other)
  expect outcomes(tab, 1) == "Not tried yet"
  expect tab.texts(css(".hint strong")) == List.filled(presses, Text("Pointing."))
  expect current_exercise(tab) == exercise_of(many_ways)
}

// Every text that the browser keeps for the page.
fn all_kept(tab: BrowserTab) -> Text {
  areas: List<TabStorageArea> = [:local, :session, :device, :tab, :unsent]
  areas.flat_map(area => tab.stored_keys(area).filter_map(key => tab.stored(area, key))).join(" ")
}

test "forgetting erases unreadable progress, whether or not it's been set aside yet" {
  tab = open_unreadable()
  if each(false, true) { tab.click("Show me") }
  expect all_kept(tab).contains("not progress")
  forget_progress(tab)
  expect not all_kept(tab).contains("not progress") and not is_told_of_loss(tab)
}

test "a copy that's set aside by a miss that records nothing can be forgotten" {
  tab = open_on(many_ways, progress: `{"records":{"poi`)
  enter_puzzle(tab, puzzle_b)
  for label in ["Show me", "Patterns"] { tab.click(label) }
  expect tab.is_enabled("Forget my progress") and all_kept(tab).contains(`{"poi`)
  for label in ["Forget my progress", "Forget it"] { tab.click(label) }
  expect tab.is_disabled("Forget my progress") and not all_kept(tab).contains(`{"poi`)
}

test "however play goes, in either tab, the button works just when there's something to forget" {
  set_time_limit(120s)
  text = each("not progress", `{"records": [], "from_a_later_version": 4711}`, "\{}")
  labels: List<Str> = each(["Show me"], ["Hint", "Leave this puzzle"], ["Leave this puzzle"])
  (tab, other) = (open_on(many_ways, progress: text), open_tab("/"))
  other.click("Patterns")
  enter_puzzle(tab, each(puzzle_a, puzzle_b))
  for label in labels + ["Patterns"] { tab.click(label) }

  is_copied = tab.stored_keys(:local).any(key => key.starts_with("progress."))
  is_damaged = tab.stored(:local, "progress") == "not progress"
  has_record = tab.count(css(".lesson .dot[data-tip]")) > 0
  for shown in [tab, other] {
    expect shown.is_enabled("Forget my progress") == (is_copied or is_damaged or has_record)
  }
}

test "the button works for a copy that was made while its tab was asleep" {
  tab = open_tab("/")
  tab.click("Patterns")
  tab.hide()
  tab.store(:local, "progress.unread", "not progress", is_heard: false)
  tab.show()
  expect tab.is_enabled("Forget my progress")
}

test "whatever is saved, it can be forgotten, and then none of it is kept" {
  set_time_limit(120s)
  (key, text) = each(
    ("progress", `{"records": [["swordfish", {"recent": ["slow"], "finds": 4711}]]}`),
    ("progress", `{"records": [["swordfish", {"finds": 1}]], "from_a_later_version": 4711}`),
    ("progress", `{"records": [["jellyfish", {"finds": 4711}]]}`),
    ("progress.unread", "4711"),
  )

  (has_played, is_storage_full) = (each(false, true), each(false, true))
  tab = open_on(many_ways)
  tab.store(:local, key, text)
  tab.set_storage_full(is_storage_full)
  if has_played { tab.click("Show me") }
  expect all_kept(tab).contains("4711")
  forget_progress(tab)
  expect not all_kept(tab).contains("4711") and tab.count(css(".dot[data-tip]")) == 0
  tab.click("Patterns")
  expect tab.is_disabled("Forget my progress")
}

test "forgetting drops the tab's puzzle, and the browser keeps nothing of it" {
  tab = open_on(many_ways, progress: one_miss)
  enter_puzzle(tab, puzzle_a)
  tab.click("Hint")
  expect all_kept(tab).contains("96723")
  forget_progress(tab)
  for _ in 0..2 {
    expect tab.texts(css(".hint strong")) == ["Naked pair."] and not all_kept(tab).contains("96723")
    expect tab.count(css(".dot[data-tip], .singles")) == 0
    tab.click("Enter a puzzle")
    expect tab.value("Puzzle") == ""
    tab.reload()
  }
}
