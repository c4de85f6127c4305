// Reads a list of marks that a player has typed, such as "23r5c3, 7R6C3".
import unicode
import ./geometry { Cell, Mark, Nine, one_to_nine }

pub fn words_in(list: Str) -> List<Text> {
  unicode.words(list.replace(",", " ")).map(word => Text(word))
}

// Returns none unless the word is one or more digits and then a cell.
pub fn marks_named(word: Str) -> List<Mark>? {
  if word.size < 5 { return none }
  digits = word.bytes[..word.size - 4]
  ['r' | 'R', row, 'c' | 'C', column] = word.bytes[word.size - 4..] else return none
  if not digits.all(byte => byte is '1'..='9') { return none }
  cell = Cell { row: try Nine.of(Int(row) - '0'), column: try Nine.of(Int(column) - '0') }
  one_to_nine.filter(digit => digits.has(u8('0' + digit))).map(digit => Mark { cell, digit })
}

// Each mark once, in the order of the words, however long the list is.
pub fn marks_listed(words: [Text]) -> List<Mark> {
  var marks = Set<Mark>()
  for word in words {
    if marks_named(word) is some(named) { marks.extend(named) }
  }

  marks.into_list()
}
