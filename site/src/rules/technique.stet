// The supported techniques, from the easiest to the hardest.
pub table Technique | title: Str {
  pointing          | "Pointing"
  claiming          | "Claiming"
  naked_pair        | "Naked pair"
  hidden_pair       | "Hidden pair"
  naked_triple      | "Naked triple"
  hidden_triple     | "Hidden triple"
  x_wing            | "X-wing"
  y_wing            | "Y-wing"
  swordfish         | "Swordfish"
}

pub fn Technique.is_easier_than(self, other: Technique) -> Bool { Int(self) < Int(other) }
