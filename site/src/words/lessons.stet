// How each technique is taught.
import ../rules/technique { Technique }

pub table what_to_look_for(technique: Technique) -> Str {
  :pointing      => "In some box, all the marks of one digit lie on one row or column. Erase that digit from the rest of the line."
  :claiming      => "In some row or column, all the marks of one digit lie in one box. Erase that digit from the rest of the box."
  :naked_pair    => "Two cells of a row, column or box have the same two marks and no others. Erase those digits from its other cells."
  :hidden_pair   => "Two digits fit in only the same two cells of a row, column or box. Erase the other marks from those cells."
  :naked_triple  => "Three cells of a row, column or box have only three digits between them. Erase those digits from its other cells."
  :hidden_triple => "Three digits fit in only three cells of a row, column or box. Erase the other marks from those cells."
  :x_wing        => "In two rows, a digit fits in only the same two columns. Erase it from the rest of those columns. It works sideways too."
  :y_wing        => "A cell marked AB sees one marked AC and one marked BC. Erase C from any cell that sees both of those."
  :swordfish     => "In three rows, a digit fits in only three columns. Erase it from the rest of those columns. It works sideways too."
}

pub table what_to_tap(technique: Technique) -> Str {
  :pointing                                  => "Tap the box's cells that have the digit."
  :claiming                                  => "Tap the line's cells that have the digit."
  :naked_pair or :hidden_pair                => "Tap the two cells."
  :naked_triple or :hidden_triple or :y_wing => "Tap the three cells."
  :x_wing                                    => "Tap the four corners."
  :swordfish                                 => "Tap every cell of the three lines that has the digit."
}
