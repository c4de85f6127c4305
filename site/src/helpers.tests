// What the page's tests share. The positions and puzzles are in rules/helpers.tests.
import json { Json }
import test_tabs { BrowserTab, css, open_tab }
import ./rules/helpers as positions { many_ways, puzzle_a }
import ./rules/record { Effort }
import ./rules/technique { Technique }
import ./visits { Visits }

// A test's tab keeps no earlier visit in memory. test/back_and_forward.py has one that does.
pub data LoneVisit {}

pub LoneVisit is Visits {
  fn displace(self, _earlier: Str, _name: Str) {}
}

// Saved progress, for a player who isn't a newcomer.
pub const one_quick_dot = `{"records": [["pointing", {"recent": ["quick"]}]]}`
pub const one_miss = `{"records": [["pointing", {"recent": ["missed"]}]]}`

// A saved round, with just the fields that are given. It isn't the page's own type, so that a
// change to that one which stops old rounds from opening is noticed.
pub data PlantedRound {
  position: Text? = none,
  drilled: Technique? = none,
  effort: Effort? = none,
  has_free_hint: Bool? = none,
}

pub PlantedRound is Json

pub fn reload_on(tab: BrowserTab, round: PlantedRound) {
  tab.store(:session, "round", json.encode(round), is_heard: false)
  tab.reload()
}

// Opens the page as if it had been reloaded partway through this position.
pub fn open_on(position: Str, progress: Str? = none) -> BrowserTab {
  tab = open_tab("/")
  if progress is not none { tab.store(:local, "progress", progress) }
  reload_on(tab, PlantedRound { position: Text(position) })
  tab
}

// Puzzle A has just been entered, by a player who has one miss.
pub fn open_puzzle_a(erased: Str = "") -> BrowserTab {
  tab = open_on(many_ways, progress: one_miss)
  enter_puzzle(tab, puzzle_a, erased: erased)
  tab
}

// Asking where something is moves a test to Chromium.
pub fn use_real_layout(tab: BrowserTab) { _ = tab.bounding_box(css(".panel")) }

pub fn hold_enter_on(tab: BrowserTab, target: Str) {
  tab.focus(target)
  tab.key_down("enter")
  tab.key_repeat("enter")
  tab.key_up("enter")
}

pub fn tap_cells(tab: BrowserTab, names: Str) {
  for name in names.words() { tab.press_in(css("#{name}"), "space") }
}

pub fn fill_in(tab: BrowserTab, digit: Int, cell: Str, reason: Str) {
  tap_cells(tab, cell)
  tab.click("Erase {digit}")
  tap_cells(tab, reason)
}

pub fn give_answer(tab: BrowserTab, digit: Int, cell: Str, reason: Str) {
  fill_in(tab, digit, cell, reason)
  tab.click("Check")
}

pub fn start_drill(tab: BrowserTab, title: Str) {
  tab.click("Patterns")
  tab.click("Drill {title}")
}

pub fn forget_progress(tab: BrowserTab) {
  for label in ["Patterns", "Forget my progress", "Forget it", "Practice"] { tab.click(label) }
}

pub fn heading(tab: BrowserTab) -> Text { tab.texts(css(".panel h2"))[0] }

// The recent outcomes of the technique in this row of the mix.
pub fn outcomes(tab: BrowserTab, row: Int) -> Text {
  tab.name_of(css(".mix li:nth-child({row}) .dots"))
}

// The chances of the techniques that have joined the mix, from the easiest.
pub fn mix(tab: BrowserTab) -> Text { tab.texts(css(".chance:not(.joins)")).join(" ") }

pub const needs_a_harder_one =
  "None of the nine patterns applies here. This puzzle needs a harder one."

pub fn marks(tab: BrowserTab, cell: Str) -> Text {
  tab.name_of(css("#{cell}")).replace("{cell}, marked ", "")
}

// The page says that it wrote this many digits, and rings as many.
pub fn expect_written(tab: BrowserTab, count: Int) {
  said = if count == 0 { Text("no") } else { "{count}" }
  expect tab.texts(css(".singles")) == ["Wrote {said} digits."] and tab.count(css(".ring")) == count
}

pub fn enter_puzzle(tab: BrowserTab, text: Str, erased: Str = "") {
  tab.click("Enter a puzzle")
  tab.type("Puzzle", text)
  if not erased.is_empty() { tab.type("Marks already erased", erased) }
  tab.click("Start")
}
