// Reads a list of marks that a player has typed, such as "23r5c3, 7R6C3".
import unicode
import ./geometry { Cell, Mark, one_to_nine }

pub fn words_in(list: Str) -> List<Text> {
  unicode.words(list.replace(",", " ")).map(word => Text(word))
}

// Whether the word is one or more digits from 1 to 9, and then this cell's name in either case.
spec fn is_word_for(word: Str, cell: Cell) -> Bool {
  at = word.size - 4
  at >= 1
    and word[at] is 'r' | 'R'
    and Int(word[at + 1]) == '0' + cell.row
    and word[at + 2] is 'c' | 'C'
    and Int(word[at + 3]) == '0' + cell.column
    and every earlier in 0..at { word[earlier] is '1'..='9' }
}

pub spec fn is_in_form(word: Str) -> Bool {
  any cell: Cell { is_word_for(word, cell) }
}

spec fn names(word: Str, mark: Mark) -> Bool {
  is_word_for(word, mark.cell) and any at in 0..word.size - 4 { Int(word[at]) == '0' + mark.digit }
}

pub spec fn is_listed(words: [Text], mark: Mark) -> Bool {
  any word in words { names(word, mark) }
}

// Returns none unless the word is one or more digits and then a cell.
pub fn marks_named(word: Str) -> List<Mark>? {
  claim (result is not none) == is_in_form(word)
  claim if result is some(marks) {
    every mark: Mark { marks.has(mark) == names(word, mark) }
  }

  if word.size < 5 { return none }
  digits = word.bytes[..word.size - 4]
  cell = try Cell.parse(word.bytes[word.size - 4..])
  if not digits.all(byte => byte is '1'..='9') { return none }
  one_to_nine.filter(digit => digits.has(u8('0' + digit))).map(digit => Mark { cell, digit })
}

// Each mark once, in the order of the words, however long the list is.
pub fn marks_listed(words: [Text]) -> List<Mark> {
  claim every mark: Mark { result.has(mark) == is_listed(words, mark) }

  var marks = Set<Mark>()
  for at, word in words {
    invariant every mark: Mark { marks.has(mark) == is_listed(words[..at], mark) }

    if marks_named(word) is some(named) { marks.extend(named) }
  }

  marks.into_list()
}
