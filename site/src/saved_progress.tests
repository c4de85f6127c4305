import test_tabs { css }
import ./helpers {
  LoneVisit, enter_puzzle, forget_progress, give_answer, is_told_of_loss, mix, one_quick_dot,
  open_on, open_unreadable, outcomes,
}
import ./rules/helpers as positions { hidden_eight_nine, many_ways, puzzle_b }
import ./visits { Visits }

with test_tabs, Visits = LoneVisit {}

test "progress that's damaged is set aside, and play goes on" {
  damaged = each(
    "\{",
    `{"records": [["jellyfish", {}]]}`,
    `{"records": [["pointing", {"recent": ["slow", "slow", "slow", "slow", "slow", "slow"]}]]}`,
  )

  tab = open_on(hidden_eight_nine)
  tab.store(:local, "progress", damaged)
  expect mix(tab) == "25% 25% 25% 25%" and is_told_of_loss(tab)
  tab.click("Show me")
  expect mix(tab) == "21% 21% 21% 38%"
  expect tab.stored(:local, "progress.unread") == damaged
}

test "a player whose progress can't be read is told so, until they finish a position" {
  tab = open_unreadable()
  expect is_told_of_loss(tab) and tab.texts(css(".hint strong")) == ["Naked pair."]
  tab.reload()
  expect is_told_of_loss(tab)
  tab.click("Show me")
  expect not is_told_of_loss(tab)
  tab.reload()
  expect not is_told_of_loss(tab)
}

test "only finishing or forgetting ends that notice, and nobody else sees it" {
  set_time_limit(120s)
  text: Str? = each("not progress", one_quick_dot, none)
  is_lost = text == "not progress"
  last_step = each("find", "give up", "forget")
  tab = open_on(many_ways, progress: text)
  other = open_on(many_ways)

  // Walking off after a hint saves a miss over the unreadable text, and finishes nothing.
  give_answer(tab, 9, "r9c4", "r5c4")
  for label in ["Hint", "Patterns", "Drill X-wing", "Back to the mix"] {
    tab.click(label)
    expect is_told_of_loss(tab) == (is_lost and label != "Patterns")
  }

  tab.reload()
  expect is_told_of_loss(tab) == is_lost and is_told_of_loss(other) == is_lost
  match last_step {
    "find" => give_answer(other, 9, "r9c4", "r5c4 r6c4")
    "give up" => other.click("Show me")
    else => forget_progress(other)
  }

  expect not is_told_of_loss(tab) and not is_told_of_loss(other)
  tab.reload()
  expect not is_told_of_loss(tab)
}

test "finishing a position ends that notice even if it records nothing" {
  tab = open_unreadable()
  enter_puzzle(tab, puzzle_b)
  expect is_told_of_loss(tab)
  tab.click("Show me")
  expect not is_told_of_loss(tab) and tab.stored(:local, "progress.unread") == "not progress"
}

test "two tabs that are played at once both add to the progress" {
  first = open_on(many_ways)
  second = open_on(hidden_eight_nine)
  first.click("Show me")
  second.click("Show me")
  for tab in [first, second] {
    expect outcomes(tab, 1) == "Missed" and outcomes(tab, 4) == "Missed"
  }
}
