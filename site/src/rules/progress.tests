fn holdings(progress: Progress) -> List<Int> {
  holders = List.filled_by(progress.total_tickets(), ticket => progress.holder_of(ticket))
  Technique.all.map(technique => holders.count(holder => holder == technique))
}

test "a newcomer gets the four easiest techniques equally often" {
  expect holdings(Progress {}) == [6, 6, 6, 6, 0, 0, 0, 0, 0]
  expect Progress {}.percent(:claiming) == 25
}

test "missed, slow and overlooked techniques come up more, and quick ones less" {
  var progress = Progress {}
  progress.add_miss(:hidden_pair)
  progress.add_find(:claiming, :claiming, Effort { seconds: 200 }, none)
  progress.add_find(:pointing, :naked_pair, Effort { seconds: 10 }, none)
  expect holdings(progress) == [8, 8, 5, 11, 0, 0, 0, 0, 0]
  expect Technique.all[..5].map(technique => progress.percent(technique)) == [25, 25, 16, 34, 0]
}

test "every third find brings in a harder technique" {
  var progress = Progress {}
  for _ in 0..5 { progress.add_find(:pointing, :pointing, Effort {}, none) }
  expect holdings(progress) == [1, 6, 6, 6, 6, 0, 0, 0, 0]
  expect Technique.all[4..].map(technique => progress.finds_to_join(technique)) == [0, 1, 4, 7, 10]
}

test "a hard technique that's been missed joins at once" {
  var progress = Progress {}
  progress.add_miss(:swordfish)
  expect holdings(progress) == [6, 6, 6, 6, 0, 0, 0, 0, 11]
}

test "in a drill, every other find counts as it does in the mix" {
  (used, effort) = each(
    (Technique.pointing, Effort { seconds: 61 }),
    (Technique.pointing, Effort { hints: 1 }),
    (Technique.pointing, Effort { slips: 1 }),
    (Technique.x_wing, Effort { seconds: 20 }),
  )

  var in_drill = Progress {}, in_mix = Progress {}
  in_drill.add_find(:pointing, used, effort, :pointing)
  in_mix.add_find(:pointing, used, effort, none)
  expect in_drill == in_mix and in_drill.record(used).recent.size == 1
}

test "a find in a studied position sets no best time, and only gets a dot if it wasn't quick" {
  var progress = Progress {}
  progress.add_studied_find(:x_wing, Effort { seconds: 150 })
  expect holdings(progress) == [6, 6, 6, 6, 0, 0, 6, 0, 0]
  progress.add_studied_find(:x_wing, Effort { seconds: 151 })
  progress.add_studied_find(:x_wing, Effort { slips: 1 })
  expect progress.record(:x_wing) == Record { recent: [:slow, :helped], finds: 3 }
}

test "a miss there only counts once its technique has joined the mix" {
  var progress = Progress {}
  progress.add_studied_miss(:naked_triple)
  expect progress == Progress {}
  for _ in 0..3 { progress.add_studied_find(:pointing, Effort {}) }
  progress.add_studied_miss(:naked_triple)
  expect progress.record(:naked_triple).recent == [:missed]
}
