import test_tabs { BrowserTab, css, open_tab }
import ./helpers { LoneVisit, heading, mix }
import ./visits { Visits }

with test_tabs, Visits = LoneVisit {}

test "a newcomer's mix is the four easiest techniques" {
  tab = open_tab("/")
  expect mix(tab) == "25% 25% 25% 25%"
  expect tab.texts(css(".joins"))[..2] == ["joins after 3 more finds", "joins after 6 more finds"]
  tab.click("Show me")
  expect heading(tab) == "Naked pair"
}

// Saved progress in which these techniques have five misses, and those have five quick finds.
fn progress_with(missed: Str, mastered: Str) -> Text {
  records = [(missed, `"missed"`), (mastered, `"quick"`)].flat_map(((names, outcome)) => {
    recent = List.filled(5, Text(outcome)).join(", ")
    names.words().list().map(name => "[\"{name}\", \{\"recent\": [{recent}]}]")
  })

  "\{\"records\": [{records.join(", ")}]}"
}

// The techniques of the next positions that a player with this progress is served.
fn served(tab: BrowserTab, progress: Str, count: Int) -> List<Text> {
  tab.click("Show me")
  List.filled_by(count, _ => {
    // Giving up changes the mix, so it's put back before each draw.
    tab.store(:local, "progress", progress)
    tab.click("Next position")
    tab.click("Show me")
    heading(tab)
  })
}

test "the positions that are served follow the mix" {
  tab = open_tab("/")
  lopsided = progress_with("claiming", "pointing naked_pair hidden_pair")
  tab.store(:local, "progress", lopsided)
  expect mix(tab) == "3% 91% 3% 3%"
  expect served(tab, lopsided, 10).count(title => title == "Claiming") >= 6
}

test "a player who misses several techniques is served them all, up to the hardest" {
  progress = progress_with("pointing x_wing swordfish", "claiming naked_pair hidden_pair")
  titles = served(open_tab("/"), progress, 24)
  for title in ["Pointing", "X-wing", "Swordfish"] {
    expect titles.count(other => other == title) >= 3
  }
}
