// What's said about an answer that's refused.
import ../rules/geometry { Mark }
import ../rules/judge { Flaw }
import ./phrases { mark_name }

pub fn feedback(flaw: Flaw, mark: Mark) -> Text {
  name = mark_name(mark)
  match flaw {
    :true_digit => "Nothing can erase {name}, because it's that cell's true answer."
    :other_marks(pattern) => "Well spotted: {pattern.technique().title}. But those cells erase a different mark, and not {name}."
    :too_few_cells =>
      "You're close. There is a reason to erase {name}, but it takes more cells than those."
    :too_many_cells => "You're close. There's a reason to erase {name} among those cells, but they aren't all part of it."
    :other_cells => "There is a reason to erase {name}, but those cells aren't it."
    :no_reason => "None of the nine patterns erases {name} here. Try another mark."
  }
}
