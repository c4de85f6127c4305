// The claims about what's easier all rest on this order.
test "a technique is easier than just those that follow it in the README" {
  order = [
    "Pointing",
    "Claiming",
    "Naked pair",
    "Hidden pair",
    "Naked triple",
    "Hidden triple",
    "X-wing",
    "Y-wing",
    "Swordfish",
  ]

  expect Technique.all.size == order.size
  for at, title in order {
    technique = Technique.all.first_where(it => it.title == title) else panic("no {title}")
    harder = Technique.all.filter(other => technique.is_easier_than(other))
    expect harder.map(other => other.title) == order[at + 1..]
  }
}
