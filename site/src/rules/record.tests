fn after_all(outcomes: [Outcome]) -> Record {
  var record = Record {}
  for outcome in outcomes { record = record.after(outcome) }
  record
}

test "tickets follow the last five outcomes" {
  expect after_all([]).tickets() == 6
  expect after_all([:missed]).tickets() == 11
  expect after_all([:quick, :slow, :helped, :overlooked]).tickets() == 12
  expect after_all([:missed, :quick, :quick, :quick, :quick]).tickets() == 7
  expect after_all([:missed, :quick, :quick, :quick, :quick, :quick]).tickets() == 1
}

test "a find is slow once it's over par, and helped after any hint or slip" {
  expect Effort { seconds: 60 }.outcome_of_finding(:pointing) == :quick
  expect Effort { seconds: 61 }.outcome_of_finding(:pointing) == :slow
  expect Effort { seconds: 61 }.outcome_of_finding(:swordfish) == :quick
  expect Effort { hints: 1 }.outcome_of_finding(:pointing) == :helped
  expect Effort { slips: 1 }.outcome_of_finding(:pointing) == :helped
}

test "the best time is the shortest that had no help" {
  record = Record {}
    .after_finding(:pointing, Effort { seconds: 40 })
    .after_finding(:pointing, Effort { seconds: 5, hints: 2 })
    .after_finding(:pointing, Effort { seconds: 90 })

  expect record == Record { recent: [:quick, :helped, :slow], finds: 3, best_seconds: 40 }
}
