// The exercise that's being played, and everything that the player can do to it.
import ./dealer
import ./rules/draft { Draft, Part }
import ./rules/exercise { Exercise }
import ./rules/geometry { Cell, Digit, Mark }
import ./rules/judge { Answer, Flaw, judge }
import ./rules/position { Position }
import ./rules/record { Effort }
import ./rules/round { Ending, Round }
import ./rules/stage as stages { Stage }
import ./rules/step { Step, intended_step }
import ./rules/technique { Technique }
import ./saved_progress
import ./saved_round

pub data Refusal { answer: Answer, flaw: Flaw }

pub var round = saved_round.resume()

// The rest isn't saved, and starts afresh on each visit.
pub var sketch = Draft {}
pub var highlighted: Digit? = none
var last_refusal: Refusal? = none

// This changes even if the same puzzle is entered again.
pub var positions_begun = 0

pub live grid = @round.stage.position().grid()
pub live fresh_cells = @round.stage.position().cells_in(:fresh)

// The exercise that's waiting for an answer, if there is one.
pub live question: Exercise? = if @round.ending is none and @round.stage is :exercise(exercise) {
  exercise
} else {
  none
}

// A refusal is only shown for as long as the answer stays as it was.
pub live refusal: Refusal? = if @last_refusal?.answer == @sketch.answer() {
  @last_refusal
} else {
  none
}

pub live can_check = @question is not none and @sketch.answer() is not none and @refusal is none

// The first hint names the technique, and the second says where it is.
live hints_shown = Int(@round.effort.hints) + if @round.has_free_hint { 1 } else { 0 }

pub live is_technique_told = @hints_shown >= 1
pub live is_place_told = @hints_shown >= 2
pub live can_hint = @question is not none and not @is_place_told

task save_round {
  restart on @round

  saved_round.save(@round)
}

pub fn add_second() {
  @round.effort.seconds = @round.effort.seconds.saturating_add(1)
}

// A filled cell is never part of an answer, so a tap on one highlights its digit.
pub fn tap(cell: Cell) {
  if @question is none { return }
  if @grid.digit_at(cell) is some(digit) { toggle_highlight(digit) } else { @sketch.tap(cell) }
}

pub fn toggle_highlight(digit: Digit) {
  @highlighted = if @highlighted == digit { none } else { digit }
}

pub fn choose(mark: Mark) {
  if @question is not none and @grid.has(mark) { @sketch.choose(mark) }
}

pub fn switch_to(part: Part) { @sketch.switch_to(part) }

pub fn clear() { @sketch = Draft {} }

pub fn check() {
  if not @can_check { return }
  exercise = @question else return
  answer = @sketch.answer() else return
  match judge(exercise, answer) {
    :accepted(pattern) => finish(exercise.technique(), Step { pattern, mark: answer.mark }, true)
    :refused(flaw) => {
      @round.effort.slips = @round.effort.slips.saturating_add(1)
      @last_refusal = Refusal { answer, flaw }
    }
  }
}

pub fn take_hint() {
  if @can_hint { @round.effort.hints += 1 }
}

pub fn give_up() {
  if @question is some(exercise) { finish(exercise.technique(), intended_step(exercise), false) }
}

fn finish(intended: Technique, answer: Step, was_found: Bool) {
  // An exercise only ends once, so it's never counted twice.
  proved require @round.ending is none
  claim @round.ending == Ending { was_found, answer, shown: answer }

  if was_found {
    saved_progress.add_find(intended, answer.pattern.technique(), @round)
  } else {
    saved_progress.add_miss(intended, @round)
  }

  saved_progress.end_unreadable_notice()
  @round.ending = Ending { was_found, answer, shown: answer }
  @highlighted = none
  clear()
}

pub fn look_at(way: Step) {
  if edit @round.ending is some(over) { over.shown = way }
}

// It's the argument that's drawn whose marks go, whichever was given.
pub fn keep_going() {
  claim before Stage.after(_, pattern) { (old @round.ending)?.shown.pattern == pattern }
  claim @round.drilled == old @round.drilled

  if @round.ending is some(over) and @round.stage is :exercise(exercise) {
    begin(Stage.after(exercise, over.shown.pattern), is_studied: true)
  }
}

pub fn next() {
  if @question is none { start_exercise() }
}

pub fn leave() {
  walk_off()
  start_exercise()
}

// Walking away from a struggle counts as a miss.
fn walk_off() {
  if @question is some(exercise) and @round.effort.has_struggled() {
    saved_progress.add_miss(exercise.technique(), @round)
  }
}

// With none, this goes back to the mix.
pub fn drill(chosen: Technique?) {
  walk_off()
  @round.drilled = chosen
  start_exercise()
}

pub fn start_puzzle(position: Position) {
  claim @round.drilled is none and @round.is_studied

  // Listed marks are never a find, and the only miss is for the position that's being left.
  claim never uses saved_progress.add_find
  claim never uses saved_progress.add_miss except [walk_off]

  walk_off()
  @round.drilled = none
  begin(Stage.start(position), is_studied: true)
}

// The open exercise goes unrecorded, however much of a struggle it was.
pub fn start_afresh() {
  claim @round.is_fresh_start()

  @round.drilled = none
  start_exercise()
}

fn start_exercise() {
  claim @round.effort == Effort {} and @sketch == Draft {} and @round.ending is none
  claim not @round.is_studied and @round.drilled == old @round.drilled

  begin(:exercise(dealer.deal(@round.drilled)), is_studied: false)
}

fn begin(take reached: Stage, is_studied: Bool) {
  claim @round.effort == Effort {} and @sketch == Draft {} and @round.ending is none
  claim @round.is_studied == is_studied and not (is_studied and @round.has_free_hint)
  claim @round.drilled == old @round.drilled

  @round = Round {
    drilled: @round.drilled,
    stage: reached,
    effort: Effort {},
    is_studied,
    has_free_hint: not is_studied and dealer.gives_free_hint(@round.drilled),
    ending: none,
  }

  @positions_begun += 1
  @last_refusal = none
  @highlighted = none
  clear()
}
