import json
import random
import test_tabs { BrowserTab, css, open_tab, wait }
import ./helpers {
  LoneVisit, enter_puzzle, fill_in, forget_progress, give_answer, heading, hold_enter_on, mix,
  needs_a_harder_one, one_miss, one_quick_dot, open_on, outcomes, start_drill, use_real_layout,
}
import ./rules/helpers as positions { exercise_of, many_ways, puzzle_a, puzzle_b }
import ./rules/progress { Progress }
import ./rules/record { Outcome, Record }
import ./visits { Visits }

with test_tabs, Visits = LoneVisit {}

test "a drill serves one technique, and says which, until it's stopped" {
  tab = open_tab("/")
  start_drill(tab, "Swordfish")
  for _ in 0..3 {
    expect tab.texts(css(".hint strong")) == ["Swordfish."]
    tab.click("Show me")
    expect heading(tab) == "Swordfish"
    tab.click("Next position")
    tab.reload()
  }

  expect tab.texts(css(".drill span")) == ["Drilling: Swordfish"]
  tab.click("Back to the mix")
  expect tab.count(css(".drill, .hint")) == 0
}

test "a drill doesn't keep serving one puzzle, however it's disguised" {
  tab = open_tab("/")
  start_drill(tab, "Pointing")
  var sizes = Set<(Int, Int)>()
  for _ in 0..8 {
    sizes.add((tab.count(css(".digit")), tab.count(css(".mark"))))
    tab.click("Show me")
    tab.click("Next position")
  }

  expect sizes.size >= 4
}

test "in a drill, the one hint says where to look" {
  tab = open_tab("/")
  start_drill(tab, "X-wing")
  tab.click("Hint")
  expect tab.count(css(".wash")) == 2 and tab.is_disabled("Hint")
}

test "leaving an exercise for a drill is only a miss if it had been a struggle" {
  tab = open_on(many_ways)
  start_drill(tab, "Claiming")
  expect outcomes(tab, 1) == "Not tried yet"
  tab.click("Hint")
  tab.click("Back to the mix")
  expect outcomes(tab, 2) == "Missed"
}

test "a drill's position starts with no highlight or answer left over" {
  tab = open_on(many_ways)
  tab.click("Highlight 5")
  fill_in(tab, 9, "r9c4", "r5c4")
  expect tab.count(css(".glow")) > 0 and tab.count(css(".given")) == 2
  start_drill(tab, "Claiming")
  expect tab.count(css(".glow, .given")) == 0
}

test "an exercise that's over isn't counted again when a drill starts" {
  tab = open_on(many_ways)
  tab.click("Hint")
  give_answer(tab, 9, "r9c4", "r5c4 r6c4")
  start_drill(tab, "Claiming")
  expect outcomes(tab, 1) == "Found after a hint or a slip"
}

const five_misses =
  `{"records": [["pointing", {"recent": ["missed", "missed", "missed", "missed", "missed"]}]]}`

fn find_intended(tab: BrowserTab, seconds: Int) {
  exercise = open_exercise(tab)
  pattern = exercise.intended
  wait(1s * seconds + 0.5s)
  enter(tab, Answer { mark: pattern.erased(exercise.grid)[0], cells: pattern.cells(exercise.grid) })
}

test "quick finds in a drill count as finds, and wipe out no misses" {
  set_time_limit(120s)
  tab = open_on(many_ways, progress: five_misses)
  start_drill(tab, "Pointing")
  for seconds in [30, 12, 60, 25, 40] {
    find_intended(tab, seconds)
    tab.click("Next position")
  }

  expect outcomes(tab, 1) == "Missed, Missed, Missed, Missed, Missed"
  expect mix(tab) == "56% 11% 11% 11% 11%"
  expect tab.texts(css(".joins"))[0] == "joins after 1 more find"
  tab.click("Patterns")
  expect tab.texts(css(".tally"))[0] == "5 finds, best 0:12"
}

test "a quick find in a drill brings its technique into the mix, and a slow one gets a dot" {
  tab = open_on(many_ways, progress: one_miss)
  start_drill(tab, "X-wing")
  find_intended(tab, 20)
  expect tab.count(css(".mix li:nth-child(7) .dot:not([data-tip])")) == 5
  expect outcomes(tab, 7) == "Only found in a drill or a puzzle"
  expect mix(tab) == "31% 17% 17% 17% 17%"
  tab.click("Next position")
  find_intended(tab, 151)
  expect outcomes(tab, 7) == "Found slowly"
  expect mix(tab) == "30% 16% 16% 16% 22%"
}

test "a quick find in the mix pushes out a miss" {
  tab = open_on(many_ways, progress: five_misses)
  find_intended(tab, 20)
  expect outcomes(tab, 1) == "Missed, Missed, Missed, Missed, Found quickly"
  expect mix(tab) == "58% 14% 14% 14%"
}

test "a newcomer's first position is named too, but a quick find of it counts in full" {
  tab = open_tab("/")
  find_intended(tab, 20)
  expect outcomes(tab, 3) == "Found quickly"
}

test "a newcomer is told what to look for, but only the first time" {
  tab = open_tab("/")
  expect tab.texts(css(".hint strong")) == ["Naked pair."]
  tab.click("Show me")
  tab.click("Next position")
  expect tab.count(css(".hint")) == 0
}

test "a newcomer keeps the hint that they took when another tab finishes first" {
  (tab, other) = (open_on(many_ways), open_on(many_ways))
  tab.click("Hint")
  expect tab.is_visible("Look at the 9s in box 5.")
  other.click("Show me")
  expect tab.is_visible("Look at the 9s in box 5.")
}

test "forgetting the progress leaves another tab's position and hints as they are" {
  presses = each(0..=1)
  (tab, other) = (open_on(many_ways, progress: one_quick_dot), open_on(many_ways))
  for _ in 0..presses { tab.click("Hint") }
  forget_progress(other)
  expect outcomes(tab, 1) == "Not tried yet"
  expect tab.texts(css(".hint strong")) == List.filled(presses, Text("Pointing."))
  expect open_exercise(tab) == exercise_of(many_ways)
}

test "a hint that was taken before forgetting isn't a miss afterward" {
  tab = open_on(many_ways, progress: one_quick_dot)
  tab.click("Hint")
  forget_progress(tab)
  expect tab.texts(css(".hint strong")) == ["Naked pair."] and tab.count(css(".drill")) == 0
  start_drill(tab, "X-wing")
  expect tab.count(css(".dot[data-tip]")) == 0 and mix(tab) == "25% 25% 25% 25%"
}

test "declining to forget keeps the position and its hint" {
  tab = open_on(many_ways, progress: one_quick_dot)
  tab.click("Hint")
  earlier = tab.screen()
  for label in ["Patterns", "Forget my progress", "Cancel", "Practice"] { tab.click(label) }
  expect tab.screen() == earlier and tab.texts(css(".hint strong")) == ["Pointing."]
}

// What the player has been told about the open position, and whether there's more to ask for.
fn told(tab: BrowserTab) -> (List<Text>, Int, Bool) {
  (tab.texts(css(".hint")), tab.count(css(".wash")), tab.is_enabled("Hint"))
}

test "only taking a hint changes what's been told about an open position" {
  set_time_limit(120s)
  (progress, replacement) = each(("\{}", one_quick_dot), (one_quick_dot, "\{}"))
  (is_drill, presses) = (each(false, true), each(0..=2))
  tab = open_on(many_ways, progress: progress)
  if is_drill { start_drill(tab, "Claiming") }
  for _ in 0..presses { tab.press("h") }
  free_hints = if is_drill or progress != one_quick_dot { 1 } else { 0 }
  expect tab.count(css(".hint")) == min(free_hints + presses, 2)

  earlier = told(tab)
  tab.store(:local, "progress", replacement)
  expect told(tab) == earlier
  tab.reload()
  expect told(tab) == earlier

  // The next position goes by the progress as it is by then.
  tab.click("Show me")
  tab.store(:local, "progress", replacement)
  tab.click("Next position")
  expect tab.count(css(".hint")) == if is_drill or replacement != one_quick_dot { 1 } else { 0 }
}

// One panel replaces the other under the pointer, so a second click may land on something new.
test "a double click on Show me or Next position does just the one thing" {
  tab = open_on(many_ways)
  use_real_layout(tab)
  tab.double_click("Show me")
  expect heading(tab) == "Pointing" and outcomes(tab, 1) == "Missed"
  tab.double_click("Next position")
  expect heading(tab) == "Which pencil mark can go?" and tab.count(css(".hint")) == 0
}

test "a double click on Check doesn't skip the explanation" {
  tab = open_on(many_ways)
  fill_in(tab, 7, "r9c8", "r2c4 r2c8 r6c4 r6c8")
  use_real_layout(tab)
  tab.double_click("Check")
  expect heading(tab) == "X-wing" and outcomes(tab, 7) == "Found quickly"
}

test "holding Enter down on Check doesn't skip it either" {
  tab = open_on(many_ways)
  fill_in(tab, 9, "r9c4", "r5c4 r6c4")
  hold_enter_on(tab, "Check")
  expect heading(tab) == "Pointing"
}

test "the page survives being used at random" {
  set_time_limit(120s)
  open_tab("/").run_random_steps(80)
}

type Move =
  | answer_rightly(is_hardest: Bool)
  | answer_wrongly
  | hint
  | dawdle
  | give_up
  | reload
  | drill(Technique)
  | press_idle_keys
  | forget
  | enter(is_hard: Bool)
  | enter_with_list
  | keep_going
  | leave

// What the README says should be remembered, kept as plainly as possible.
data Ledger {
  entries: List<(Technique, Outcome)> = [],
  finds: List<Technique> = [],
  drilled: Technique? = none,
  timed: List<Technique> = [],
  is_studied: Bool = false,
  is_over: Bool = false,
  has_struggled: Bool = false,
  has_dawdled: Bool = false,
}

fn Ledger.start_next(edit self) {
  self = Ledger { entries: @entries, finds: @finds, timed: @timed, drilled: @drilled }
}

fn Ledger.add_find(edit self, intended: Technique, used: Technique) {
  outcome: Outcome = if @has_struggled { :helped } else if @has_dawdled { :slow } else { :quick }
  @finds.push(used)
  if outcome != :helped and not @is_studied { @timed.push(used) }
  if outcome != :quick or (@drilled != used and not @is_studied) { @entries.push((used, outcome)) }
  if used != intended and not @is_studied { @entries.push((intended, :overlooked)) }
  @is_over = true
}

fn Ledger.add_miss(edit self, intended: Technique) {
  has_joined = Int(intended) < 4 + @finds.size / 3
    or @finds.has(intended)
    or @entries.any(entry => entry.0 == intended)
  if has_joined or not @is_studied { @entries.push((intended, :missed)) }
}

fn open_exercise(tab: BrowserTab) -> Exercise {
  saved = json.parse(tab.stored(:session, "round") else panic("no round is saved"))
  exercise_of(saved.at("position").text())
}

fn enter(tab: BrowserTab, answer: Answer) {
  tab.click("Clear")
  names = answer.cells.map(cell => cell.name()).join(" ")
  fill_in(tab, answer.mark.digit, answer.mark.cell.name(), names)

  // The button would be disabled if this answer had just been refused.
  tab.press("c")
}

fn make_move(tab: BrowserTab, move: Move, edit ledger: Ledger) {
  if move == :forget and ledger.entries.is_empty() and ledger.finds.is_empty() { return }
  if move == :keep_going {
    if not ledger.is_over { make_move(tab, :give_up, edit ledger) }
    tab.press("k")
    ledger.start_next()
    ledger.is_studied = true
    ledger.is_over = tab.is_visible("Solved.") or tab.is_visible(needs_a_harder_one)
    return
  }

  if move is :enter(_) | :enter_with_list {
    if ledger.has_struggled and not ledger.is_over {
      ledger.add_miss(open_exercise(tab).technique())
    }

    // The listed marks are a hidden pair's, which mustn't reach the ledger.
    list = if move == :enter_with_list { "23r5c3 37r6c3" } else { "" }
    enter_puzzle(tab, if move == :enter(true) { puzzle_b } else { puzzle_a }, erased: list)
    ledger.drilled = none
    ledger.start_next()
    ledger.is_studied = true
    return
  }

  if ledger.is_over and move is not :reload | :drill(_) | :press_idle_keys | :forget {
    tab.click("Next position")
    ledger.start_next()
  }

  if ledger.is_over {
    match move {
      :reload => {
        tab.reload()
        if ledger.is_studied { return }
      }
      :drill(technique) => {
        start_drill(tab, technique.title)
        ledger.drilled = technique
      }
      :forget => forget_all(tab, edit ledger)
      else => {
        for key in ["c", "h", "escape"] { tab.press(key) }
        return
      }
    }

    ledger.start_next()
    return
  }

  exercise = open_exercise(tab)
  intended = exercise.technique()
  match move {
    :answer_rightly(is_hardest) => {
      hardest = exercise.uses.max_by(pattern => Int(pattern.technique())) else panic("no uses")
      pattern = if is_hardest { hardest } else { exercise.intended }
      answer = Answer {
        mark: pattern.erased(exercise.grid)[0],
        cells: pattern.cells(exercise.grid),
      }

      :accepted(found) = judge(exercise, answer) else panic("a valid use was refused")
      enter(tab, answer)
      ledger.add_find(intended, found.technique())
    }
    :answer_wrongly => {
      cells = exercise.intended.cells(exercise.grid)
      mark = Mark { cell: cells[0], digit: exercise.position.solution.at(cells[0]) }
      enter(tab, Answer { mark, cells })
      ledger.has_struggled = true
    }
    :hint => {
      tab.press("h")
      ledger.has_struggled = true
    }
    :dawdle => {
      wait(242s)
      ledger.has_dawdled = true
    }
    :give_up => {
      tab.click("Show me")
      ledger.add_miss(intended)
      ledger.is_over = true
    }
    :reload => {
      tab.reload()
      expect open_exercise(tab) == exercise
    }
    :drill(technique) => {
      start_drill(tab, technique.title)
      expect open_exercise(tab).technique() == technique
      if ledger.has_struggled { ledger.add_miss(intended) }
      ledger.drilled = technique
      ledger.start_next()
    }
    :press_idle_keys => for key in ["c", "k", "n"] { tab.press(key) }
    :forget => forget_all(tab, edit ledger)
    :leave => {
      expect tab.is_visible("Leave this puzzle") == ledger.is_studied
      if not ledger.is_studied { return }
      tab.click("Leave this puzzle")
      if ledger.has_struggled { ledger.add_miss(intended) }
      ledger.start_next()
    }
    :enter(_) | :enter_with_list | :keep_going => panic("these were made above")
  }
}

fn forget_all(tab: BrowserTab, edit ledger: Ledger) {
  forget_progress(tab)
  expect open_exercise(tab).technique() == :naked_pair and tab.count(css(".drill")) == 0
  ledger = Ledger {}
}

fn expect_saved(tab: BrowserTab, ledger: Ledger) {
  progress = json.try_decode<Progress>(tab.stored(:local, "progress") else "\{}")
    else panic("the progress can't be read")
  for technique in Technique.all {
    earned = ledger.entries.filter(entry => entry.0 == technique).map(entry => entry.1)
    expect progress.record(technique).recent == earned[max(earned.size - 5, 0)..]
    expect progress.record(technique).finds == ledger.finds.count(used => used == technique)
    expect (progress.record(technique).best_seconds is not none) == ledger.timed.has(technique)
  }
}

fn random_move(edit rng: random.Rng) -> Move {
  moves: List<Move> = [
    :answer_rightly(false),
    :answer_rightly(true),
    :answer_wrongly,
    :hint,
    :dawdle,
    :give_up,
    :reload,
    :drill(Technique.all[rng.below(9)]),
    :press_idle_keys,
    :forget,
    :enter(rng.chance(0.5)),
    :enter_with_list,
    :keep_going,
    :leave,
  ]

  moves[rng.below(moves.size)]
}

fn play_sitting(moves: [Move]) {
  tab = open_on(many_ways)
  var ledger = Ledger {}
  for move in moves {
    make_move(tab, move, edit ledger)
    expect_saved(tab, ledger)
  }
}

// A move takes about half a second, so this plays a few long sittings and not hundreds of short
// ones.
test "through a random sitting, what's saved agrees with a plain ledger" {
  set_time_limit(120s)
  var rng = random.new(each(0..4))
  play_sitting(List.filled_by(16, _ => random_move(edit rng)))
}

test "and so it does through a sitting that has every kind of move" {
  set_time_limit(120s)
  (easiest, hardest) = (Move.answer_rightly(false), Move.answer_rightly(true))
  play_sitting([
    :dawdle,
    :reload,
    hardest,
    :press_idle_keys,
    easiest,
    :hint,
    :drill(:y_wing),
    easiest,
    :answer_wrongly,
    :answer_wrongly,
    :press_idle_keys,
    :reload,
    easiest,
    :reload,
    :dawdle,
    easiest,
    :hint,
    :give_up,
    :drill(:y_wing),
    easiest,
    :dawdle,
    :drill(:y_wing),
    easiest,
    :give_up,
    :give_up,
    :drill(:pointing),
    hardest,
    :forget,
    easiest,
  ])
}

test "and through one that enters puzzles and keeps going" {
  set_time_limit(120s)
  (easiest, hardest) = (Move.answer_rightly(false), Move.answer_rightly(true))
  play_sitting(
    each(
      [
        :enter(true),
        :hint,
        :enter(true),
        easiest,
        :reload,
        :keep_going,
        :reload,
        :enter(true),
        :give_up,
      ],
      [:enter(false), :dawdle, easiest, :keep_going, hardest, :keep_going, :answer_wrongly, :leave],
      [hardest, :keep_going, :hint, :reload, :drill(:pointing), :keep_going, easiest, :forget],
      [:hint, :enter_with_list, :reload, :dawdle, hardest, :enter_with_list, :give_up, :keep_going],
    )
  )
}

test "whatever a tab was doing, nothing of it reaches the record that follows forgetting" {
  set_time_limit(120s)
  earlier: List<Move> = each(
    [:dawdle],
    [:hint, :answer_wrongly],
    [:drill(:naked_pair), :hint],
    [:drill(:x_wing), :answer_rightly(false)],
  )

  (is_storage_full, is_reloaded) = each((false, false), (false, true), (true, false), (true, true))
  tab = open_on(many_ways, progress: five_misses)
  var ledger = Ledger {}
  for move in earlier { make_move(tab, move, edit ledger) }
  tab.set_storage_full(is_storage_full)
  forget_progress(tab)
  tab.set_storage_full(false)
  if is_reloaded { tab.reload() }
  expect tab.texts(css(".hint strong")) == ["Naked pair."]
  expect tab.count(css(".hint")) == 1 and tab.count(css(".drill, .given, .refusal")) == 0

  // The clock's first second saves the round, if storage was too full for it.
  wait(1s)
  find_intended(tab, 6)
  first_find = Record { recent: [:quick], finds: 1, best_seconds: 7 }
  progress = json.try_decode<Progress>(tab.stored(:local, "progress") else "")
  expect progress?.records.size == 1 and progress?.record(:naked_pair) == first_find
}
