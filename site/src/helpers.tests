import test_tabs { BrowserTab, css, open_tab }
import ./visits { Visits }

// A test's tab keeps no earlier visit in memory. test/back_and_forward.py has one that does.
pub data LoneVisit {}

pub LoneVisit is Visits {
  fn displace(self, _earlier: Str, _name: Str) {}
}

// The saved progress of a player who isn't a newcomer.
pub const one_quick_dot = `{"records": [["pointing", {"recent": ["quick"]}]]}`

// Opens the page as if it had been reloaded partway through this position.
pub fn open_on(position: Str, progress: Str? = none) -> BrowserTab {
  tab = open_tab("/")
  if progress is not none { tab.store(:local, "progress", progress) }
  tab.store(:session, "round", "\{\"position\": \"{position}\"}", is_heard: false)
  tab.reload()
  tab
}

pub fn tap_cells(tab: BrowserTab, names: Str) {
  for name in names.words() { tab.press_in(css("#{name}"), "space") }
}

pub fn fill_in(tab: BrowserTab, digit: Int, cell: Str, reason: Str) {
  tap_cells(tab, cell)
  tab.click("Erase {digit}")
  tap_cells(tab, reason)
}

pub fn give_answer(tab: BrowserTab, digit: Int, cell: Str, reason: Str) {
  fill_in(tab, digit, cell, reason)
  tab.click("Check")
}

pub fn start_drill(tab: BrowserTab, title: Str) {
  tab.click("Patterns")
  tab.click("Drill {title}")
}

pub fn forget_progress(tab: BrowserTab) {
  for label in ["Patterns", "Forget my progress", "Forget it", "Practice"] { tab.click(label) }
}

pub fn heading(tab: BrowserTab) -> Text { tab.texts(css(".panel h2"))[0] }

// The recent outcomes of the technique in this row of the mix.
pub fn outcomes(tab: BrowserTab, row: Int) -> Text {
  tab.name_of(css(".mix li:nth-child({row}) .dots"))
}

// The chances of the techniques that have joined the mix, from the easiest.
pub fn mix(tab: BrowserTab) -> Text { tab.texts(css(".chance:not(.joins)")).join(" ") }

pub const one_miss = `{"records": [["pointing", {"recent": ["missed"]}]]}`

pub const needs_a_harder_one =
  "None of the nine patterns applies here. This puzzle needs a harder one."

pub fn marks(tab: BrowserTab, cell: Str) -> Text {
  tab.name_of(css("#{cell}")).replace("{cell}, marked ", "")
}

// The page says that it wrote this many digits, and rings as many.
pub fn expect_written(tab: BrowserTab, count: Int) {
  said = if count == 0 { Text("no") } else { "{count}" }
  expect tab.texts(css(".singles")) == ["Wrote {said} digits."] and tab.count(css(".ring")) == count
}

pub fn enter_puzzle(tab: BrowserTab, text: Str, erased: Str = "") {
  tab.click("Enter a puzzle")
  tab.type("Puzzle", text)
  if not erased.is_empty() { tab.type("Marks already erased", erased) }
  tab.click("Start")
}
