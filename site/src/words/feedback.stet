// What's said about an answer, or a puzzle.
import ../rules/entry { ListProblem, Problem, PuzzleProblem }
import ../rules/geometry { Mark }
import ../rules/judge { Flaw }
import ../rules/record { Effort }
import ../rules/technique { Technique }
import ./phrases { clock_time, mark_name }

pub fn praise(technique: Technique, effort: Effort) -> Text {
  time = clock_time(effort.seconds)
  match effort.outcome_of_finding(technique) {
    :quick => "Right, in {time}"
    :slow => "Right, in {time}, where par is {clock_time(technique.par_seconds)}"
    else => "Right, after a hint or a slip"
  }
}

pub fn feedback(flaw: Flaw, mark: Mark) -> Text {
  name = mark_name(mark)
  match flaw {
    :true_digit => "Nothing can erase {name}, because it's that cell's true answer."
    :other_marks(pattern) => "Well spotted: {pattern.technique().title}. But those cells erase a different mark, and not {name}."
    :too_few_cells =>
      "You're close. There is a reason to erase {name}, but it takes more cells than those."
    :too_many_cells => "You're close. There's a reason to erase {name} among those cells, but they aren't all part of it."
    :other_cells => "One of the nine patterns does erase {name}, but not from those cells."
    :no_reason => "None of the nine patterns erases {name} here. Try another mark."
  }
}

pub fn digits_written(count: Int) -> Text {
  if count == 0 { "Wrote no digits." } else { "Wrote {count.with_noun("digit")}." }
}

expect digits_written(1) == "Wrote 1 digit."

pub fn complaint(problem: Problem) -> Text {
  match problem {
    :in_puzzle(found) => puzzle_complaint(found)
    :in_list(found) => list_complaint(found)
  }
}

fn puzzle_complaint(problem: PuzzleProblem) -> Text {
  match problem {
    :stray(letter) => "A puzzle can't have {letter_name(letter)}. Use 1 to 9, and 0 or a dot."
    :miscounted(count) => "That has {count.with_noun("cell")}, and a puzzle needs 81."
    :repeated(digit, first, second) =>
      "The digit {digit} is repeated, in {first.name()} and {second.name()}."
    :no_solution => "That puzzle has no solution."
    :many_solutions => "That puzzle has more than one solution."
  }
}

fn list_complaint(problem: ListProblem) -> Text {
  match problem {
    :malformed(word) =>
      "“{excerpt(word)}” isn't digits and then a cell, as in 23r5c3.{oddity_in(word)}"
    :true_digit(mark) => "You can't erase {mark_name(mark)}, because it's that cell's true answer."
  }
}

// The cut goes by bytes, so a word of wide characters is cut sooner, and still fits on a phone.
fn excerpt(word: Str) -> Text {
  start = word.first_bytes(20)
  letters =
    start.chars.map(letter => if letter.is_unsafe_to_print() { Text("�") } else { "{letter}" })
  letters.join("") + if start.size < word.size { "…" } else { "" }
}

expect excerpt("x".repeat(20)) == "x".repeat(20) and excerpt("x".repeat(21)) == "x".repeat(20) + "…"
expect excerpt("x" + "😀".repeat(5)) == "x😀😀😀😀…" and excerpt("2\u{202e}r5") == "2�r5"

fn oddity_in(word: Str) -> Text {
  letter = word.chars.list().first_where(it => Int(it) > 127) else return ""
  " It has {letter_name(letter)}."
}

// Beyond ASCII, a character may be invisible or look like a dot or a dash, so its number is given.
fn letter_name(letter: Char) -> Text {
  if letter is '!'..='~' { return "“{letter}”" }
  number = "U+{Int(letter).hex(4).upper_ascii()}"
  if letter.is_unsafe_to_print() { number } else { "“{letter}” ({number})" }
}

expect letter_name('…') == "“…” (U+2026)" and letter_name('\u{202e}') == "U+202E"
expect letter_name('😀') == "“😀” (U+1F600)"
