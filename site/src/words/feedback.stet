// What's said about an answer.
import ../rules/geometry { Mark }
import ../rules/judge { Flaw }
import ../rules/record { Effort }
import ../rules/technique { Technique }
import ./phrases { clock_time, mark_name }

pub fn praise(technique: Technique, effort: Effort) -> Text {
  time = clock_time(effort.seconds)
  match effort.outcome_of_finding(technique) {
    :quick => "Right, in {time}"
    :slow => "Right, in {time}, where par is {clock_time(technique.par_seconds)}"
    else => "Right, after a hint or a slip"
  }
}

pub fn feedback(flaw: Flaw, mark: Mark) -> Text {
  name = mark_name(mark)
  match flaw {
    :true_digit => "Nothing can erase {name}, because it's that cell's true answer."
    :other_marks(pattern) => "Well spotted: {pattern.technique().title}. But those cells erase a different mark, and not {name}."
    :too_few_cells =>
      "You're close. There is a reason to erase {name}, but it takes more cells than those."
    :too_many_cells => "You're close. There's a reason to erase {name} among those cells, but they aren't all part of it."
    :other_cells => "One of the nine patterns does erase {name}, but not from those cells."
    :no_reason => "None of the nine patterns erases {name} here. Try another mark."
  }
}

pub fn digits_written(count: Int) -> Text {
  if count == 0 { "Wrote no digits." } else { "Wrote {count.with_noun("digit")}." }
}

expect digits_written(1) == "Wrote 1 digit."
