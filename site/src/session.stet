// The exercise that's being played, and everything that the player can do to it.
import ./dealer
import ./rules/draft { Draft, Part }
import ./rules/exercise { Exercise }
import ./rules/geometry { Cell, Digit, Mark }
import ./rules/judge { Answer, Flaw, judge }
import ./rules/play as plays { Ending, Play }
import ./rules/position { Position }
import ./rules/record { Effort }
import ./rules/stage as stages { Stage }
import ./rules/step { Step, intended_step }
import ./rules/technique { Technique }
import ./saved_progress
import ./saved_round

pub data Refusal { answer: Answer, flaw: Flaw }

// These two are the round, which is saved. The play goes by the stage, so it's set up second.
pub var stage = saved_round.resume_stage()
pub var play = saved_round.resume_play(@stage)

// The rest isn't saved, and starts afresh on each visit.
pub var sketch = Draft {}
pub var highlighted: Digit? = none
var last_refusal: Refusal? = none

// This changes even if the same puzzle is entered again.
pub var positions_begun = 0

pub live grid = @stage.position().grid()
pub live fresh_cells = @stage.position().cells_in(:fresh)

// The exercise that's waiting for an answer, if there is one.
pub live question: Exercise? = if @play.ending is none and @stage is :exercise(exercise) {
  exercise
} else {
  none
}

// A refusal is only shown for as long as the answer stays as it was.
pub live refusal: Refusal? = if @last_refusal?.answer == @sketch.answer() {
  @last_refusal
} else {
  none
}

pub live can_check = @question is not none and @sketch.answer() is not none and @refusal is none

// The first hint names the technique, and the second says where it is.
live hints_shown = Int(@play.effort.hints) + if @play.has_free_hint { 1 } else { 0 }

pub live is_technique_told = @hints_shown >= 1
pub live is_place_told = @hints_shown >= 2
pub live can_hint = @question is not none and not @is_place_told

task save_round {
  restart on @stage, @play

  saved_round.save(@stage, @play)
}

pub fn add_second() {
  @play.effort.seconds = @play.effort.seconds.saturating_add(1)
}

// A filled cell is never part of an answer, so a tap on one highlights its digit.
pub fn tap(cell: Cell) {
  if @question is none { return }
  if @grid.digit_at(cell) is some(digit) { toggle_highlight(digit) } else { @sketch.tap(cell) }
}

pub fn toggle_highlight(digit: Digit) {
  @highlighted = if @highlighted == digit { none } else { digit }
}

pub fn choose(mark: Mark) {
  if @question is not none and @grid.has(mark) { @sketch.choose(mark) }
}

pub fn switch_to(part: Part) { @sketch.switch_to(part) }

pub fn clear() { @sketch = Draft {} }

pub fn check() {
  if not @can_check { return }
  exercise = @question else return
  answer = @sketch.answer() else return
  match judge(exercise, answer) {
    :accepted(pattern) => finish(exercise.technique(), Step { pattern, mark: answer.mark }, true)
    :refused(flaw) => {
      @play.effort.slips = @play.effort.slips.saturating_add(1)
      @last_refusal = Refusal { answer, flaw }
    }
  }
}

pub fn take_hint() {
  if @can_hint { @play.effort.hints += 1 }
}

pub fn give_up() {
  if @question is some(exercise) { finish(exercise.technique(), intended_step(exercise), false) }
}

fn finish(intended: Technique, answer: Step, was_found: Bool) {
  // An exercise only ends once, so it's never counted twice.
  proved require @play.ending is none
  claim @play.ending == Ending { was_found, answer, shown: answer }

  if was_found {
    saved_progress.add_find(intended, answer.pattern.technique(), @play)
  } else {
    saved_progress.add_miss(intended, @play)
  }

  saved_progress.end_unreadable_notice()
  @play.ending = Ending { was_found, answer, shown: answer }
  @highlighted = none
  clear()
}

pub fn look_at(way: Step) {
  if edit @play.ending is some(over) { over.shown = way }
}

// It's the argument that's drawn whose marks go, whichever was given.
pub fn keep_going() {
  claim before Stage.after(_, pattern) { (old @play.ending)?.shown.pattern == pattern }
  claim @play.drilled == old @play.drilled

  if @play.ending is some(over) and @stage is :exercise(exercise) {
    begin(Stage.after(exercise, over.shown.pattern), is_studied: true)
  }
}

pub fn next() {
  if @question is none { start_exercise() }
}

pub fn leave() {
  walk_off()
  start_exercise()
}

// Walking away from a struggle counts as a miss.
fn walk_off() {
  if @question is some(exercise) and @play.effort.has_struggled() {
    saved_progress.add_miss(exercise.technique(), @play)
  }
}

// With none, this goes back to the mix.
pub fn drill(chosen: Technique?) {
  walk_off()
  @play.drilled = chosen
  start_exercise()
}

pub fn start_puzzle(position: Position) {
  claim @play.drilled is none and @play.is_studied

  // Listed marks are never a find, and the only miss is for the position that's being left.
  claim never uses saved_progress.add_find
  claim never uses saved_progress.add_miss except [walk_off]

  walk_off()
  @play.drilled = none
  begin(Stage.start(position), is_studied: true)
}

// The open exercise goes unrecorded, however much of a struggle it was.
pub fn start_afresh() {
  claim @play.is_fresh_start()

  @play.drilled = none
  start_exercise()
}

fn start_exercise() {
  claim @play.effort == Effort {} and @sketch == Draft {} and @play.ending is none
  claim not @play.is_studied and @play.drilled == old @play.drilled

  begin(:exercise(dealer.deal(@play.drilled)), is_studied: false)
}

fn begin(take reached: Stage, is_studied: Bool) {
  claim @play.effort == Effort {} and @sketch == Draft {} and @play.ending is none
  claim @play.is_studied == is_studied and not (is_studied and @play.has_free_hint)
  claim @play.drilled == old @play.drilled

  @stage = reached
  @play = Play {
    drilled: @play.drilled,
    effort: Effort {},
    is_studied,
    has_free_hint: not is_studied and dealer.gives_free_hint(@play.drilled),
    ending: none,
  }

  @positions_begun += 1
  @last_refusal = none
  @highlighted = none
  clear()
}
