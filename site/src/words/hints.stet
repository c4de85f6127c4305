import ../rules/pattern { Pattern }
import ./phrases { numbers }

pub fn where_to_look(pattern: Pattern) -> Text {
  match pattern {
    :overlap(overlap) => "Look at the {overlap.digit}s in {overlap.home.name()}."
    :subset(subset) => match subset.frame {
      :naked(house) | :hidden(house) => "Look in {house.name()}."
      :fish_rows(digit) => "Look at the {digit}s in rows {numbers(subset.things)}."
      :fish_columns(digit) => "Look at the {digit}s in columns {numbers(subset.things)}."
    }
    :wing(wing) => "Start from {wing.pivot.cell.name()}."
  }
}
