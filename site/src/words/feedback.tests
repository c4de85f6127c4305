import ../rules/entry { read_entry }
import ../rules/helpers { puzzle_a }

fn refusal_of(puzzle: Str, list: Str) -> Text {
  :refused(problem) = read_entry(puzzle, list) else panic("it was accepted")
  complaint(problem)
}

// The numbers that a refusal gives, as in U+00E9.
fn numbers_in(said: Str) -> List<Int> {
  said.split_text("U+").list()[1..].map(rest => {
    rest.cut(')').0.cut('.').0.parse_digits(16) else panic("no number follows U+")
  })
}

type Padding = Int where 0 <= it <= 40

test "either box gives the number of its first character beyond ASCII, wherever that is" (
  padding: Padding,
  letter: Char,
  later: Char,
) {
  if Int(letter) < 128 or letter.is_space() or letter == '\u{feff}' { return }
  text = "1".repeat(padding) + "{letter}{later}"
  expect numbers_in(refusal_of(text, "")) == [Int(letter)]
  expect numbers_in(refusal_of(puzzle_a, "2r5c3 {text} é")) == [Int(letter)]
}

test "a word that's all ASCII is only quoted" {
  expect refusal_of(puzzle_a, "r6c3 é") == "“r6c3” isn't digits and then a cell, as in 23r5c3."
}

test "punctuation that's neither a blank nor ignored is refused" {
  stray = each(":", "/", ",", "_")
  expect refusal_of(stray + puzzle_a[1..], "")
    == "A puzzle can't have “{stray}”. Use 1 to 9, and 0 or a dot."
}
