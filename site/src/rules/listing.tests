import ./helpers { mark }

test "words are separated by white space or commas" {
  expect words_in(",a,b ,, c\td\r\ne\u{a0}f\u{3000}g;h ") == ["a", "b", "c", "d", "e", "f", "g;h"]
  expect words_in(each("", " ", ", ,\n")).is_empty()
}

test "a word is digits and then a cell, in either case" {
  word = each("23r5c9", "32R5C9", "2323r5C9", "23R5c9")
  expect marks_named(word) == [mark(2, "r5c9"), mark(3, "r5c9")]
  expect marks_named("987654321r9c1")?.size == 9
}

test "anything else isn't a word" {
  words = "r6c3 2 x 0r5c3 20r5c3 2r0c3 2r5c0 2r5c10 2r10c3 2r5c33r6c3 2r5c3r6c3 2c5r3 2r5c 2r5c3. "
    + "-2r5c3 +2r5c3 :r5c3 2r:c3 2r5c: ２r5c3 2r5cé 2😀"
  for word in words.words() { expect marks_named(word) is none }
}

test "any marks are read back from their words, once each" (marks: List<Mark>) {
  list = marks.map(it => "{it.digit}{it.cell.name()}").join(", ")
  expect marks_listed(words_in("{list}\n{list.upper_ascii()}")) == Set.of(marks).into_list()
}
