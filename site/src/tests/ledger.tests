// Whole sittings are played, and what the page saves is compared with a plain ledger. The ledger is
// written from README.md, and has to stay apart from the code that keeps the score.
import json
import random
import test_tabs { BrowserTab, css, wait }
import ../helpers {
  LoneVisit, answer_for, current_exercise, enter_puzzle, find_intended, five_misses,
  forget_progress, needs_a_harder_one, open_on, start_drill, submit,
}
import ../rules/exercise { Exercise }
import ../rules/geometry { Mark }
import ../rules/helpers as positions { many_ways, puzzle_a, puzzle_b }
import ../rules/judge { Answer, judge }
import ../rules/pattern { Pattern }
import ../rules/progress { Progress }
import ../rules/record { Outcome, Record }
import ../rules/technique { Technique }
import ../visits { Visits }

with test_tabs, Visits = LoneVisit {}

// What the README says should be remembered, kept as plainly as possible.
data Ledger {
  entries: List<(Technique, Outcome)> = [],
  finds: List<Technique> = [],
  drilled: Technique? = none,
  timed: List<Technique> = [],
  is_studied: Bool = false,
  is_over: Bool = false,
  has_struggled: Bool = false,
  has_dawdled: Bool = false,
}

fn Ledger.start_next(edit self) {
  self = Ledger { entries: @entries, finds: @finds, timed: @timed, drilled: @drilled }
}

fn Ledger.add_find(edit self, intended: Technique, used: Technique) {
  outcome: Outcome = if @has_struggled { :helped } else if @has_dawdled { :slow } else { :quick }
  @finds.push(used)
  if outcome != :helped and not @is_studied { @timed.push(used) }
  if outcome != :quick or (@drilled != used and not @is_studied) { @entries.push((used, outcome)) }
  if used != intended and not @is_studied { @entries.push((intended, :overlooked)) }
  @is_over = true
}

fn Ledger.add_miss(edit self, intended: Technique) {
  has_joined = Int(intended) < 4 + @finds.size / 3
    or @finds.has(intended)
    or @entries.any(entry => entry.0 == intended)
  if has_joined or not @is_studied { @entries.push((intended, :missed)) }
}

fn expect_saved(tab: BrowserTab, ledger: Ledger) {
  progress = json.try_decode<Progress>(tab.stored(:local, "progress") else "\{}")
    else panic("the progress can't be read")
  for technique in Technique.all {
    earned = ledger.entries.filter(entry => entry.0 == technique).map(entry => entry.1)
    expect progress.record(technique).recent == earned[max(earned.size - 5, 0)..]
    expect progress.record(technique).finds == ledger.finds.count(used => used == technique)
    expect (progress.record(technique).best_seconds is not none) == ledger.timed.has(technique)
  }
}

type Move =
  | find_easiest
  | find_hardest
  | answer_wrongly
  | hint
  | dawdle
  | give_up
  | reload
  | drill(Technique)
  | press_idle_keys
  | forget
  | enter_a
  | enter_b
  | enter_a_with_list
  | keep_going
  | leave

// Each move is made in the tab, and noted in the ledger. Any move can follow any other.
data Sitting { tab: BrowserTab, ledger: Ledger = Ledger {} }

fn Sitting.make(edit self, move: Move) {
  match move {
    :find_easiest => @find(exercise => exercise.intended)
    :find_hardest => @find(exercise => hardest_use(exercise))
    :answer_wrongly => @answer_wrongly()
    :hint => @take_hint()
    :dawdle => @dawdle()
    :give_up => @give_up()
    :reload => @reload()
    :drill(technique) => @drill(technique)
    :press_idle_keys => @press_idle_keys()
    :forget => @forget()
    :enter_a => @enter(puzzle_a)
    :enter_b => @enter(puzzle_b)

    // The listed marks are a hidden pair's, which mustn't reach the ledger.
    :enter_a_with_list => @enter(puzzle_a, erased: "23r5c3 37r6c3")
    :keep_going => @keep_going()
    :leave => @leave()
  }
}

// A move that needs an open position goes on to the next one, if this one is over.
fn Sitting.move_on_if_over(edit self) {
  if not @ledger.is_over { return }
  @tab.click("Next position")
  @ledger.start_next()
}

fn Sitting.question(edit self) -> Exercise {
  @move_on_if_over()
  current_exercise(@tab)
}

fn hardest_use(exercise: Exercise) -> Pattern {
  exercise.uses.max_by(pattern => Int(pattern.technique())) else panic("no uses")
}

fn Sitting.find(edit self, choose: fn(Exercise) -> Pattern) {
  exercise = @question()
  answer = answer_for(choose(exercise), exercise)
  :accepted(found) = judge(exercise, answer) else panic("a valid use was refused")
  submit(@tab, answer)
  @ledger.add_find(exercise.technique(), found.technique())
}

fn Sitting.answer_wrongly(edit self) {
  exercise = @question()
  cells = exercise.intended.cells(exercise.grid)
  mark = Mark { cell: cells[0], digit: exercise.position.solution.at(cells[0]) }
  submit(@tab, Answer { mark, cells })
  @ledger.has_struggled = true
}

fn Sitting.take_hint(edit self) {
  @move_on_if_over()
  @tab.press("h")
  @ledger.has_struggled = true
}

// This is longer than any par.
fn Sitting.dawdle(edit self) {
  @move_on_if_over()
  wait(242s)
  @ledger.has_dawdled = true
}

fn Sitting.give_up(edit self) {
  intended = @question().technique()
  @tab.click("Show me")
  @ledger.add_miss(intended)
  @ledger.is_over = true
}

fn Sitting.reload(edit self) {
  if @ledger.is_over {
    @tab.reload()
    if not @ledger.is_studied { @ledger.start_next() }
  } else {
    earlier = current_exercise(@tab)
    @tab.reload()
    expect current_exercise(@tab) == earlier
  }
}

// The ledger's side of leaving a position, which has to be noted while the tab still has it.
fn Sitting.walk_off(edit self) {
  if @ledger.has_struggled and not @ledger.is_over {
    @ledger.add_miss(current_exercise(@tab).technique())
  }

  @ledger.start_next()
}

fn Sitting.drill(edit self, technique: Technique) {
  @walk_off()
  start_drill(@tab, technique.title)
  expect current_exercise(@tab).technique() == technique
  @ledger.drilled = technique
}

fn Sitting.press_idle_keys(self) {
  keys = if @ledger.is_over { "c h escape" } else { "c k n" }
  for key in keys.words() { @tab.press(key) }
}

fn Sitting.forget(edit self) {
  if @ledger.entries.is_empty() and @ledger.finds.is_empty() { return }
  forget_progress(@tab)
  expect current_exercise(@tab).technique() == :naked_pair and @tab.count(css(".drill")) == 0
  @ledger = Ledger {}
}

fn Sitting.enter(edit self, puzzle: Str, erased: Str = "") {
  @walk_off()
  enter_puzzle(@tab, puzzle, erased: erased)
  @ledger.drilled = none
  @ledger.is_studied = true
}

fn Sitting.keep_going(edit self) {
  if not @ledger.is_over { @give_up() }
  @tab.press("k")
  @ledger.start_next()
  @ledger.is_studied = true
  @ledger.is_over = @tab.is_visible("Solved.") or @tab.is_visible(needs_a_harder_one)
}

fn Sitting.leave(edit self) {
  @move_on_if_over()
  expect @tab.is_visible("Leave this puzzle") == @ledger.is_studied
  if not @ledger.is_studied { return }
  @walk_off()
  @tab.click("Leave this puzzle")
}

fn random_move(edit rng: random.Rng) -> Move {
  moves: List<Move> = [
    :find_easiest,
    :find_hardest,
    :answer_wrongly,
    :hint,
    :dawdle,
    :give_up,
    :reload,
    :drill(Technique.all[rng.below(9)]),
    :press_idle_keys,
    :forget,
    if rng.chance(0.5) { :enter_b } else { :enter_a },
    :enter_a_with_list,
    :keep_going,
    :leave,
  ]

  moves[rng.below(moves.size)]
}

fn play_sitting(moves: [Move]) {
  var sitting = Sitting { tab: open_on(many_ways) }
  for move in moves {
    sitting.make(move)
    expect_saved(sitting.tab, sitting.ledger)
  }
}

// A move takes about half a second, so this plays a few long sittings and not hundreds of short
// ones.
test "through a random sitting, what's saved agrees with a plain ledger" {
  set_time_limit(120s)
  var rng = random.new(each(0..4))
  play_sitting(List.filled_by(16, _ => random_move(edit rng)))
}

test "and so it does through a sitting that has every kind of move" {
  set_time_limit(120s)
  play_sitting([
    :dawdle,
    :reload,
    :find_hardest,
    :press_idle_keys,
    :find_easiest,
    :hint,
    :drill(:y_wing),
    :find_easiest,
    :answer_wrongly,
    :answer_wrongly,
    :press_idle_keys,
    :reload,
    :find_easiest,
    :reload,
    :dawdle,
    :find_easiest,
    :hint,
    :give_up,
    :drill(:y_wing),
    :find_easiest,
    :dawdle,
    :drill(:y_wing),
    :find_easiest,
    :give_up,
    :give_up,
    :drill(:pointing),
    :find_hardest,
    :forget,
    :find_easiest,
  ])
}

test "and through one that enters puzzles and keeps going" {
  set_time_limit(120s)
  play_sitting(
    each(
      [
        :enter_b,
        :hint,
        :enter_b,
        :find_easiest,
        :reload,
        :keep_going,
        :reload,
        :enter_b,
        :give_up,
      ],
      [
        :enter_a, :dawdle, :find_easiest, :keep_going, :find_hardest, :keep_going, :answer_wrongly,
        :leave,
      ],
      [
        :find_hardest, :keep_going, :hint, :reload, :drill(:pointing), :keep_going, :find_easiest,
        :forget,
      ],
      [
        :hint, :enter_a_with_list, :reload, :dawdle, :find_hardest, :enter_a_with_list, :give_up,
        :keep_going,
      ],
    )
  )
}

test "whatever a tab was doing, nothing of it reaches the record that follows forgetting" {
  set_time_limit(120s)
  earlier: List<Move> = each(
    [:dawdle],
    [:hint, :answer_wrongly],
    [:drill(:naked_pair), :hint],
    [:drill(:x_wing), :find_easiest],
  )

  (is_storage_full, is_reloaded) = each((false, false), (false, true), (true, false), (true, true))
  tab = open_on(many_ways, progress: five_misses)
  var sitting = Sitting { tab }
  for move in earlier { sitting.make(move) }
  tab.set_storage_full(is_storage_full)
  forget_progress(tab)
  tab.set_storage_full(false)
  if is_reloaded { tab.reload() }
  expect tab.texts(css(".hint strong")) == ["Naked pair."]
  expect tab.count(css(".hint")) == 1 and tab.count(css(".drill, .given, .refusal")) == 0

  // The clock's first second saves the round, if storage was too full for it.
  wait(1s)
  find_intended(tab, 6)
  first_find = Record { recent: [:quick], finds: 1, best_seconds: 7 }
  progress = json.try_decode<Progress>(tab.stored(:local, "progress") else "")
  expect progress?.records.size == 1 and progress?.record(:naked_pair) == first_find
}
