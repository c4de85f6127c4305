// The exercise that's being played, and everything that the player can do to it.
import json { Json }
import random
import storage
import ./saved_progress
import ./rules/bank
import ./rules/draft { Draft, Part }
import ./rules/exercise { Exercise }
import ./rules/geometry { Cell, Digit, Mark }
import ./rules/judge { Answer, Flaw, judge }
import ./rules/position { Position }
import ./rules/record { Effort }
import ./rules/stage as stages { Stage }
import ./rules/step { SavedStep, Step, intended_step }
import ./rules/technique { Technique }
import ./slots
import ./typing

// A drill, an unfinished exercise and any studied position outlast a reload. Each tab has its own.
// `has_free_hint` is none if an earlier version of the page saved the round.
data SavedRound {
  drilled: Technique? = none,
  position: Text = "",
  effort: Effort = Effort {},
  has_free_hint: Bool? = none,
  is_studied: Bool = false,
  ending: SavedEnding? = none,
}

data SavedEnding { was_found: Bool, answer: SavedStep, shown: SavedStep }

SavedRound is Json
SavedEnding is Json

live saved = storage.slot("round", SavedRound {}, area: :session)

pub data Refusal { answer: Answer, flaw: Flaw }

// `answer` is the player's step, or the intended one if they gave up. `shown` is the step that's
// drawn, since they can look through the others.
pub data Ending { was_found: Bool, answer: Step, shown: Step }

pub var drilled = @saved.value.drilled
pub var stage = saved_stage() else Stage.exercise(deal(@drilled))
pub var effort = resumed_round().effort

// The position was entered or reached by Keep going, so the player may have seen it before.
pub var is_studied = resumed_round().is_studied

// This is settled by the deal, since the progress can change while a position is open.
var has_free_hint = resumed_round().has_free_hint else earns_free_hint()

pub var sketch = Draft {}
pub var ending = ending_of(resumed_round(), @stage)
pub var highlighted: Digit? = none
var last_refusal: Refusal? = none

// This changes even if the same puzzle is entered again.
pub var positions_begun = 0

pub live grid = @stage.position().grid()
pub live fresh_cells = @stage.position().cells_in(:fresh)

// The exercise that's waiting for an answer, if there is one.
pub live question: Exercise? = if @ending is none and @stage is :exercise(exercise) {
  exercise
} else {
  none
}

// A refusal is only shown for as long as the answer stays as it was.
pub live refusal: Refusal? = if @last_refusal?.answer == @sketch.answer() {
  @last_refusal
} else {
  none
}

pub live can_check = @question is not none and @sketch.answer() is not none and @refusal is none

// The first hint names the technique, and the second says where it is.
live hints_shown = Int(@effort.hints) + if @has_free_hint { 1 } else { 0 }

pub live is_technique_told = @hints_shown >= 1
pub live is_place_told = @hints_shown >= 2
pub live can_hint = @question is not none and not @is_place_told

task save_round {
  restart on @drilled, @stage, @effort, @has_free_hint, @is_studied, @ending

  round = SavedRound {
    drilled: @drilled,
    position: @stage.position().text(),
    effort: @effort,
    has_free_hint: @has_free_hint,
    is_studied: @is_studied,
    ending: saved_ending(),
  }

  earlier = copy @saved.value
  @saved.set(if @ending is none or @is_studied { round } else { SavedRound { drilled: @drilled } })

  // If storage is full, a reload mustn't go back to a step that's been recorded or left behind.
  has_moved_on = round.position != earlier.position or round.ending != earlier.ending
  if @saved.has_failed and has_moved_on { slots.erase_with_copies(:session, "round") }
}

fn saved_ending() -> SavedEnding? {
  over = try @ending
  :exercise(exercise) = @stage else return none
  SavedEnding {
    was_found: over.was_found,
    answer: over.answer.saved(exercise),
    shown: over.shown.saved(exercise),
  }
}

fn ending_of(round: SavedRound, reached: Stage) -> Ending? {
  over = try round.ending
  :exercise(exercise) = reached else return none
  Ending {
    was_found: over.was_found,
    answer: try over.answer.restored(exercise),
    shown: try over.shown.restored(exercise),
  }
}

fn saved_stage() -> Stage? {
  round = @saved.value
  found = try Stage.of(try Position.parse(round.position))

  // Opening a finished position again would record it twice.
  if round.ending is not none and ending_of(round, found) is none { return none }
  if found is :exercise(_) or round.is_studied { found } else { none }
}

// If the saved position couldn't be used, nothing that was saved with it goes for the new one.
fn resumed_round() -> SavedRound {
  if @stage.position().text() == @saved.value.position { @saved.value } else { SavedRound {} }
}

fn earns_free_hint() -> Bool { @drilled is not none or saved_progress.is_newcomer }

fn deal(chosen: Technique?) -> Exercise {
  claim before bank.deal(technique, _) {
    if chosen is none {
      last saved_progress.draw_technique returned drawn and technique == drawn
    } else {
      chosen == technique
    }
  }

  claim last bank.deal returned dealt and result == dealt

  var rng = random.new(Random.bytes(8).load_le64(0))
  bank.deal(chosen else saved_progress.draw_technique(), edit rng)
}

pub fn add_second() { @effort.seconds = @effort.seconds.saturating_add(1) }

// A filled cell is never part of an answer, so a tap on one highlights its digit.
pub fn tap(cell: Cell) {
  if @question is none { return }
  if @grid.digit_at(cell) is some(digit) { toggle_highlight(digit) } else { @sketch.tap(cell) }
}

pub fn toggle_highlight(digit: Digit) {
  @highlighted = if @highlighted == digit { none } else { digit }
}

pub fn choose(mark: Mark) {
  if @question is not none and @grid.has(mark) { @sketch.choose(mark) }
}

pub fn switch_to(part: Part) { @sketch.switch_to(part) }

pub fn clear() { @sketch = Draft {} }

pub fn check() {
  if not @can_check { return }
  exercise = @question else return
  answer = @sketch.answer() else return
  match judge(exercise, answer) {
    :accepted(pattern) => finish(exercise.technique(), Step { pattern, mark: answer.mark }, true)
    :refused(flaw) => {
      @effort.slips = @effort.slips.saturating_add(1)
      @last_refusal = Refusal { answer, flaw }
    }
  }
}

pub fn take_hint() {
  if @can_hint { @effort.hints += 1 }
}

pub fn give_up() {
  if @question is some(exercise) { finish(exercise.technique(), intended_step(exercise), false) }
}

fn finish(intended: Technique, answer: Step, was_found: Bool) {
  // An exercise only ends once, so it's never counted twice.
  proved require @ending is none
  claim @ending == Ending { was_found, answer, shown: answer }

  if not was_found {
    saved_progress.add_miss(intended, @is_studied)
  } else if @is_studied {
    saved_progress.add_studied_find(answer.pattern.technique(), @effort)
  } else {
    saved_progress.add_find(intended, answer.pattern.technique(), @effort, @drilled)
  }

  saved_progress.end_unreadable_notice()
  @ending = Ending { was_found, answer, shown: answer }
  @highlighted = none
  clear()
}

pub fn look_at(way: Step) {
  if edit @ending is some(over) { over.shown = way }
}

// It's the argument that's drawn whose marks go, whichever was given.
pub fn keep_going() {
  claim before Stage.after(_, pattern) { (old @ending)?.shown.pattern == pattern }
  claim @drilled == old @drilled

  if @ending is some(over) and @stage is :exercise(exercise) {
    begin(Stage.after(exercise, over.shown.pattern), is_dealt: false)
  }
}

pub fn next() {
  if @question is none { start_exercise() }
}

pub fn leave() {
  walk_off()
  start_exercise()
}

// Walking away from a struggle counts as a miss.
fn walk_off() {
  if @question is some(exercise) and @effort.has_struggled() {
    saved_progress.add_miss(exercise.technique(), @is_studied)
  }
}

// With none, this goes back to the mix.
pub fn drill(chosen: Technique?) {
  walk_off()
  @drilled = chosen
  start_exercise()
}

pub fn start_puzzle(position: Position) {
  claim @drilled is none and @is_studied

  // Listed marks are never a find, and the only miss is for the position that's being left.
  claim never uses saved_progress.add_find
  claim never uses saved_progress.add_studied_find
  claim never uses saved_progress.add_miss except [walk_off]

  walk_off()
  @drilled = none
  begin(Stage.start(position), is_dealt: false)
}

// The open exercise goes unrecorded, however much of a struggle it was.
pub fn start_afresh() {
  claim @drilled is none and @effort == Effort {} and @ending is none and not @is_studied
  claim typing.forget called
  claim never uses saved_progress.add_miss
  claim never uses saved_progress.add_find
  claim never uses saved_progress.add_studied_find

  saved_progress.forget()
  typing.forget()
  slots.erase_with_copies(:session, "round")
  @drilled = none
  start_exercise()
}

fn start_exercise() {
  claim @effort == Effort {} and @sketch == Draft {} and @ending is none
  claim not @is_studied and @drilled == old @drilled

  begin(:exercise(deal(@drilled)), is_dealt: true)
}

fn begin(take reached: Stage, is_dealt: Bool) {
  claim @effort == Effort {} and @sketch == Draft {} and @ending is none
  claim @is_studied == not is_dealt and not (@is_studied and @has_free_hint)
  claim @drilled == old @drilled

  @stage = reached
  @positions_begun += 1
  @is_studied = not is_dealt
  @effort = Effort {}
  @has_free_hint = is_dealt and earns_free_hint()
  @ending = none
  @last_refusal = none
  @highlighted = none
  clear()
}
