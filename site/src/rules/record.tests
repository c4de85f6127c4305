fn after_all(outcomes: [Outcome]) -> Record {
  var record = Record {}
  for outcome in outcomes { record = record.after(outcome) }
  record
}

test "tickets follow the last five outcomes" {
  expect after_all([]).tickets() == 6
  expect after_all([:missed]).tickets() == 11
  expect after_all([:quick, :slow, :helped, :overlooked]).tickets() == 12
  expect after_all([:missed, :quick, :quick, :quick, :quick]).tickets() == 7
  expect after_all([:missed, :quick, :quick, :quick, :quick, :quick]).tickets() == 1
}

test "each outcome is worth the tickets that the guide gives it" {
  outcomes: List<Outcome> = [:quick, :slow, :overlooked, :helped, :missed]
  expect outcomes.map(outcome => after_all(List.filled(5, outcome)).tickets())
    == [1, 16, 16, 21, 31]
}

test "a find is slow once it's over par, and helped after any hint or slip" {
  expect Effort { seconds: 60 }.outcome_of_finding(:pointing) == :quick
  expect Effort { seconds: 61 }.outcome_of_finding(:pointing) == :slow
  expect Effort { seconds: 61 }.outcome_of_finding(:swordfish) == :quick
  expect Effort { hints: 1 }.outcome_of_finding(:pointing) == :helped
  expect Effort { slips: 1 }.outcome_of_finding(:pointing) == :helped
}

test "each technique has the par that the README gives it" {
  pars: List<(Technique, u32)> = [
    (:pointing, 60),
    (:claiming, 75),
    (:naked_pair, 60),
    (:hidden_pair, 90),
    (:naked_triple, 120),
    (:hidden_triple, 180),
    (:x_wing, 150),
    (:y_wing, 180),
    (:swordfish, 240),
  ]

  expect pars.size == Technique.all.size
  for (technique, par) in pars {
    expect Effort { seconds: par }.outcome_of_finding(technique) == :quick
    expect Effort { seconds: par + 1 }.outcome_of_finding(technique) == :slow
  }
}

test "the best time is the shortest that had no help" {
  record = Record {}
    .after_finding(:pointing, Effort { seconds: 40 })
    .after_finding(:pointing, Effort { seconds: 5, hints: 2 })
    .after_finding(:pointing, Effort { seconds: 90 })

  expect record == Record { recent: [:quick, :helped, :slow], finds: 3, best_seconds: 40 }
}
