import test_tabs { BrowserTab, TabStorageArea, css, open_blank_tab, open_tab }
import ./helpers {
  LoneVisit, enter_puzzle, forget_progress, give_answer, heading, mix, one_miss, one_quick_dot,
  open_on, outcomes,
}
import ./rules/helpers as positions { hidden_eight_nine, many_ways, puzzle_a, puzzle_b }
import ./visits { Visits }

with test_tabs, Visits = LoneVisit {}

test "a newcomer's mix is the four easiest techniques" {
  tab = open_tab("/")
  expect mix(tab) == "25% 25% 25% 25%"
  expect tab.texts(css(".joins"))[..2] == ["joins after 3 more finds", "joins after 6 more finds"]
  tab.click("Show me")
  expect heading(tab) == "Naked pair"
}

test "progress that's damaged is set aside, and play goes on" {
  damaged = each(
    "\{",
    `{"records": [["jellyfish", {}]]}`,
    `{"records": [["pointing", {"recent": ["slow", "slow", "slow", "slow", "slow", "slow"]}]]}`,
  )

  tab = open_on(hidden_eight_nine)
  tab.store(:local, "progress", damaged)
  expect mix(tab) == "25% 25% 25% 25%" and is_told_of_loss(tab)
  tab.click("Show me")
  expect mix(tab) == "21% 21% 21% 38%"
  expect tab.stored(:local, "progress.unread") == damaged
}

fn open_unreadable() -> BrowserTab {
  tab = open_blank_tab()
  tab.store(:local, "progress", "not progress")
  tab.visit("/")
  tab
}

fn is_told_of_loss(tab: BrowserTab) -> Bool {
  tab.is_visible("Your saved progress couldn't be read, so you're starting afresh.")
}

test "a player whose progress can't be read is told so, until they finish a position" {
  tab = open_unreadable()
  expect is_told_of_loss(tab) and tab.texts(css(".hint strong")) == ["Naked pair."]
  tab.reload()
  expect is_told_of_loss(tab)
  tab.click("Show me")
  expect not is_told_of_loss(tab)
  tab.reload()
  expect not is_told_of_loss(tab)
}

test "only finishing or forgetting ends that notice, and nobody else sees it" {
  set_time_limit(120s)
  text: Str? = each("not progress", one_quick_dot, none)
  is_lost = text == "not progress"
  last_step = each("find", "give up", "forget")
  tab = open_on(many_ways, progress: text)
  other = open_on(many_ways)

  // Walking off after a hint saves a miss over the unreadable text, and finishes nothing.
  give_answer(tab, 9, "r9c4", "r5c4")
  for label in ["Hint", "Patterns", "Drill X-wing", "Back to the mix"] {
    tab.click(label)
    expect is_told_of_loss(tab) == (is_lost and label != "Patterns")
  }

  tab.reload()
  expect is_told_of_loss(tab) == is_lost and is_told_of_loss(other) == is_lost
  match last_step {
    "find" => give_answer(other, 9, "r9c4", "r5c4 r6c4")
    "give up" => other.click("Show me")
    else => forget_progress(other)
  }

  expect not is_told_of_loss(tab) and not is_told_of_loss(other)
  tab.reload()
  expect not is_told_of_loss(tab)
}

test "finishing a position ends that notice even if it records nothing" {
  tab = open_unreadable()
  enter_puzzle(tab, puzzle_b)
  expect is_told_of_loss(tab)
  tab.click("Show me")
  expect not is_told_of_loss(tab) and tab.stored(:local, "progress.unread") == "not progress"
}

// Every text that the browser keeps for the page.
fn all_kept(tab: BrowserTab) -> Text {
  areas: List<TabStorageArea> = [:local, :session, :device, :tab, :unsent]
  areas.flat_map(area => tab.stored_keys(area).filter_map(key => tab.stored(area, key))).join(" ")
}

test "forgetting erases unreadable progress, whether or not it's been set aside yet" {
  tab = open_unreadable()
  if each(false, true) { tab.click("Show me") }
  expect all_kept(tab).contains("not progress")
  forget_progress(tab)
  expect not all_kept(tab).contains("not progress") and not is_told_of_loss(tab)
}

test "a copy that's set aside by a miss that records nothing can be forgotten" {
  tab = open_on(many_ways, progress: `{"records":{"poi`)
  enter_puzzle(tab, puzzle_b)
  for label in ["Show me", "Patterns"] { tab.click(label) }
  expect tab.is_enabled("Forget my progress") and all_kept(tab).contains(`{"poi`)
  for label in ["Forget my progress", "Forget it"] { tab.click(label) }
  expect tab.is_disabled("Forget my progress") and not all_kept(tab).contains(`{"poi`)
}

test "however play goes, in either tab, the button works just when there's something to forget" {
  set_time_limit(120s)
  text = each("not progress", `{"records": [], "from_a_later_version": 4711}`, "\{}")
  labels: List<Str> = each(["Show me"], ["Hint", "Leave this puzzle"], ["Leave this puzzle"])
  (tab, other) = (open_on(many_ways, progress: text), open_tab("/"))
  other.click("Patterns")
  enter_puzzle(tab, each(puzzle_a, puzzle_b))
  for label in labels + ["Patterns"] { tab.click(label) }

  is_copied = tab.stored_keys(:local).any(key => key.starts_with("progress."))
  is_damaged = tab.stored(:local, "progress") == "not progress"
  has_record = tab.count(css(".lesson .dot[data-tip]")) > 0
  for shown in [tab, other] {
    expect shown.is_enabled("Forget my progress") == (is_copied or is_damaged or has_record)
  }
}

test "the button works for a copy that was made while its tab was asleep" {
  tab = open_tab("/")
  tab.click("Patterns")
  tab.hide()
  tab.store(:local, "progress.unread", "not progress", is_heard: false)
  tab.show()
  expect tab.is_enabled("Forget my progress")
}

test "whatever is saved, it can be forgotten, and then none of it is kept" {
  set_time_limit(120s)
  (key, text) = each(
    ("progress", `{"records": [["swordfish", {"recent": ["slow"], "finds": 4711}]]}`),
    ("progress", `{"records": [["swordfish", {"finds": 1}]], "from_a_later_version": 4711}`),
    ("progress", `{"records": [["jellyfish", {"finds": 4711}]]}`),
    ("progress.unread", "4711"),
  )

  (has_played, is_storage_full) = (each(false, true), each(false, true))
  tab = open_on(many_ways)
  tab.store(:local, key, text)
  tab.set_storage_full(is_storage_full)
  if has_played { tab.click("Show me") }
  expect all_kept(tab).contains("4711")
  forget_progress(tab)
  expect not all_kept(tab).contains("4711") and tab.count(css(".dot[data-tip]")) == 0
  tab.click("Patterns")
  expect tab.is_disabled("Forget my progress")
}

test "forgetting drops the tab's puzzle, and the browser keeps nothing of it" {
  tab = open_on(many_ways, progress: one_miss)
  enter_puzzle(tab, puzzle_a)
  tab.click("Hint")
  expect all_kept(tab).contains("96723")
  forget_progress(tab)
  for _ in 0..2 {
    expect tab.texts(css(".hint strong")) == ["Naked pair."] and not all_kept(tab).contains("96723")
    expect tab.count(css(".dot[data-tip], .singles")) == 0
    tab.click("Enter a puzzle")
    expect tab.value("Puzzle") == ""
    tab.reload()
  }
}

test "two tabs that are played at once both add to the progress" {
  first = open_on(many_ways)
  second = open_on(hidden_eight_nine)
  first.click("Show me")
  second.click("Show me")
  for tab in [first, second] {
    expect outcomes(tab, 1) == "Missed" and outcomes(tab, 4) == "Missed"
  }
}

// Saved progress in which these techniques have five misses, and those have five quick finds.
fn saved_progress(missed: Str, mastered: Str) -> Text {
  records = [(missed, `"missed"`), (mastered, `"quick"`)].flat_map(((names, outcome)) => {
    recent = List.filled(5, Text(outcome)).join(", ")
    names.words().list().map(name => "[\"{name}\", \{\"recent\": [{recent}]}]")
  })

  "\{\"records\": [{records.join(", ")}]}"
}

// The techniques of the next positions that a player with this progress is served.
fn served(tab: BrowserTab, progress: Str, count: Int) -> List<Text> {
  tab.click("Show me")
  List.filled_by(count, _ => {
    // Giving up changes the mix, so it's put back before each draw.
    tab.store(:local, "progress", progress)
    tab.click("Next position")
    tab.click("Show me")
    heading(tab)
  })
}

test "the positions that are served follow the mix" {
  tab = open_tab("/")
  lopsided = saved_progress("claiming", "pointing naked_pair hidden_pair")
  tab.store(:local, "progress", lopsided)
  expect mix(tab) == "3% 91% 3% 3%"
  expect served(tab, lopsided, 10).count(title => title == "Claiming") >= 6
}

test "a player who misses several techniques is served them all, up to the hardest" {
  progress = saved_progress("pointing x_wing swordfish", "claiming naked_pair hidden_pair")
  titles = served(open_tab("/"), progress, 24)
  for title in ["Pointing", "X-wing", "Swordfish"] {
    expect titles.count(other => other == title) >= 3
  }
}
