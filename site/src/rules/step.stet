import json { Json }
import ./exercise { Exercise }
import ./geometry { Mark }
import ./pattern { Pattern }
import ./technique { Technique }

// A pattern, and the one of its erasures that's being talked about.
pub data Step { pattern: Pattern, mark: Mark }

pub spec fn Step.works_in(self, exercise: Exercise) -> Bool {
  @pattern.erases(exercise.grid, @mark)
}

pub fn intended_step(exercise: Exercise) -> Step {
  claim result.pattern == exercise.intended and result.works_in(exercise)

  first_step(exercise, exercise.intended)
}

// One step for each technique that applies, easiest first. `chosen` stands for its own technique.
pub fn ways_forward(exercise: Exercise, chosen: Step) -> List<Step> {
  claim if chosen.works_in(exercise) {
    every step in result { step.works_in(exercise) }
  }

  claim result.has(chosen)
  claim every pattern: Pattern {
    if pattern.applies(exercise.grid) {
      any step in result { step.pattern.technique() == pattern.technique() }
    }
  }

  Technique.all.filter_map(technique => {
    if technique == chosen.pattern.technique() { return chosen }
    if technique == exercise.technique() { return intended_step(exercise) }
    first_step(exercise, try exercise.uses.first_where(pattern => pattern.technique() == technique))
  })
}

fn first_step(exercise: Exercise, pattern: Pattern) -> Step {
  claim result.pattern == pattern and result.works_in(exercise)

  mark = pattern.erased(exercise.grid).first() else panic("an exercise's uses all erase something")
  Step { pattern, mark }
}

// A step by its place among an exercise's uses, and among the marks that that one erases.
pub data SavedStep { pattern: Int, mark: Int }

pub SavedStep is Json

pub fn Step.saved(self, exercise: Exercise) -> SavedStep {
  claim result.restored(exercise) == self

  SavedStep {
    pattern: exercise.uses.find(@pattern) else panic("a step's pattern is a use"),
    mark: @pattern.erased(exercise.grid).find(@mark) else panic("a step's pattern erases its mark"),
  }
}

pub fn SavedStep.restored(self, exercise: Exercise) -> Step? {
  claim if result is some(step) { step.works_in(exercise) }

  pattern = try exercise.uses.get(@pattern)
  Step { pattern, mark: try pattern.erased(exercise.grid).get(@mark) }
}
