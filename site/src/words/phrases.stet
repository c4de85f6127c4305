import ../rules/geometry { Cell, Mark }
import ../rules/group { Group }

// Joins items as in "a, b and c".
pub fn listed(items: [Text], conjunction: Str = "and") -> Text {
  last = items.last() else return ""
  if items.size == 1 { last } else { "{items[..items.size - 1].join(", ")} {conjunction} {last}" }
}

pub fn cell_names(cells: [Cell], conjunction: Str = "and") -> Text {
  listed(cells.map(cell => cell.name()), conjunction: conjunction)
}

pub fn mark_name(mark: Mark) -> Text { "the {mark.digit} in {mark.cell.name()}" }

pub fn numbers(group: Group) -> Text { listed(group.members().map(number => "{number}")) }

pub fn clock_time(seconds: Int) -> Text { "{seconds / 60}:{(seconds % 60).zero_pad(2)}" }

expect listed(["a"]) == "a"
expect listed(["a", "b", "c"], conjunction: "or") == "a, b or c"
