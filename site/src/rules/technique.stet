import json { Json }

// The supported techniques, from the easiest to the hardest. A find that takes longer than a
// technique's par counts as slow.
pub table Technique | title: Str      | par_seconds: Int {
  pointing          | "Pointing"      | 60
  claiming          | "Claiming"      | 75
  naked_pair        | "Naked pair"    | 60
  hidden_pair       | "Hidden pair"   | 90
  naked_triple      | "Naked triple"  | 120
  hidden_triple     | "Hidden triple" | 180
  x_wing            | "X-wing"        | 150
  y_wing            | "Y-wing"        | 180
  swordfish         | "Swordfish"     | 240
}

pub Technique is Json

pub fn Technique.is_easier_than(self, other: Technique) -> Bool { Int(self) < Int(other) }
