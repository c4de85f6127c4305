// The exercise that's being played, and everything that the player can do to it.
import json { Json }
import random
import storage
import ./rules/bank
import ./rules/draft { Draft, Part }
import ./rules/exercise { Exercise }
import ./rules/geometry { Cell, Mark }
import ./rules/judge { Answer, Flaw, judge }
import ./rules/pattern { Pattern }
import ./rules/record { Effort }
import ./rules/technique { Technique }

// An unfinished exercise outlasts a reload. Each tab has its own.
data SavedRound { position: Text = "", effort: Effort = Effort {} }

SavedRound is Json

live saved = storage.slot("round", SavedRound {}, area: :session)

pub data Refusal { answer: Answer, flaw: Flaw }
pub data Ending { pattern: Pattern, mark: Mark }

pub var current = Exercise.parse(@saved.value.position) else deal(:naked_pair)
pub var effort = @saved.value.effort
pub var sketch = Draft {}
pub var ending: Ending? = none
var last_refusal: Refusal? = none

// A refusal is only shown for as long as the answer stays as it was.
pub live refusal: Refusal? = if @last_refusal?.answer == @sketch.answer() {
  @last_refusal
} else {
  none
}

pub live can_check = @ending is none and @sketch.answer() is not none and @refusal is none

task save_round {
  restart on @current, @effort, @ending

  round = SavedRound { position: @current.position.text(), effort: @effort }
  @saved.set(if @ending is none { round } else { SavedRound {} })
}

fn deal(technique: Technique) -> Exercise {
  var rng = random.new(Random.bytes(8).load_le64(0))
  bank.deal(technique, edit rng)
}

pub fn tap(cell: Cell) {
  if @ending is none and @current.grid.digit_at(cell) is none { @sketch.tap(cell) }
}

pub fn choose(mark: Mark) {
  if @ending is none and @current.grid.has(mark) { @sketch.choose(mark) }
}

pub fn switch_to(part: Part) { @sketch.switch_to(part) }

pub fn clear() { @sketch = Draft {} }

pub fn check() {
  if not @can_check { return }
  answer = @sketch.answer() else return
  match judge(@current, answer) {
    :accepted(pattern) => finish(Ending { pattern, mark: answer.mark })
    :refused(flaw) => {
      @effort.slips += 1
      @last_refusal = Refusal { answer, flaw }
    }
  }
}

fn finish(take how: Ending) {
  @ending = how
  clear()
}

pub fn next() {
  @current = deal(:naked_pair)
  @effort = Effort {}
  @ending = none
  @last_refusal = none
  clear()
}
