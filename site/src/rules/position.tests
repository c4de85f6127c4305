import ./helpers { cell }

const sample = "53Dfg8iab6gb195cdha98cdbe6g8eig6adb34bf8e3gi17aci2dhe6i6aecg28dbhg419fc5cdeb8fa79"

test "a position shows its printed and written digits, and hides the rest" {
  position = Position.parse(sample) else panic("the sample is valid")
  grid = position.grid()
  expect position.ink_at(cell("r1c2")) == :printed and grid.digit_at(cell("r1c2")) == 3
  expect position.ink_at(cell("r1c3")) == :written and grid.digit_at(cell("r1c3")) == 4
  expect grid.digit_at(cell("r1c4")) is none and position.solution.at(cell("r1c4")) == 6
  expect position.text() == sample
}

test "text that isn't a whole, lawful solution is refused" {
  expect Position.parse("") is none
  expect Position.parse(sample + "1") is none
  expect Position.parse("." + sample[1..]) is none
  expect Position.parse("3" + sample[1..]) is none
}
