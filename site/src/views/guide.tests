import test_tabs { css, open_tab }
import ../helpers { LoneVisit }
import ../visits { Visits }

with test_tabs, Visits = LoneVisit {}

test "each pattern has a worked example" {
  tab = open_tab("/")
  tab.click("Patterns")
  expect tab.texts(css(".lesson h3")) == Technique.all.map(technique => Text(technique.title))
  expect tab.count(css(".lesson .strike circle")) == 9
  expect tab.texts(css("#lesson-x_wing figcaption"))[0]
    .starts_with("In rows 1 and 5, the 1 only fits in columns 6 and 9.")
}

test "the guide says how boxes are numbered" {
  tab = open_tab("/")
  tab.click("Patterns")
  expect tab.has_text(css(".introduction"), "boxes are numbered from 1 to 9 in reading order")
}

test "the guide says how a drill counts toward the mix" {
  tab = open_tab("/")
  tab.click("Patterns")
  expect tab.has_text(
    css(".reference section", showing: "How the mix is chosen"),
    "a quick find of that pattern stays out of its last five outcomes, and pushes none out",
  )
}

test "the guide says that Enter taps, and that C checks" {
  tab = open_tab("/")
  tab.click("Patterns")
  keys = tab.texts(css(".reference section", showing: "Keys"))[0]
  expect keys.contains("Space or Enter taps the cell.") and keys.contains("Check the answer C")
}

test "the guide explains entering a puzzle, keeping going, and how they're scored" {
  tab = open_tab("/")
  tab.click("Patterns")
  notes = tab.texts(css(".reference"))[0]
  expect notes.contains("takes 81 cells in reading order")
    and notes.contains("a quick find gets no dot")
  expect notes.contains("“Keep going” erases every mark") and notes.contains("Keep going K")
}

test "the guide explains the list of marks already erased" {
  tab = open_tab("/")
  tab.click("Patterns")
  notes = tab.texts(css(".reference section", showing: "Marks already erased"))[0]
  expect notes.contains("23r5c3 is the 2 and the 3 in r5c3")
    and notes.contains("true answer is refused")
}
