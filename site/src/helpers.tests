// What the page's tests share. The positions and puzzles are in rules/helpers.tests.
import json { Json }
import test_tabs { BrowserTab, css, open_blank_tab, open_tab, wait }
import ./rules/exercise { Exercise }
import ./rules/helpers as positions { exercise_of, many_ways, puzzle_a }
import ./rules/judge { Answer }
import ./rules/pattern { Pattern }
import ./rules/record { Effort }
import ./rules/technique { Technique }
import ./visits { Visits }

// A test's tab keeps no earlier visit in memory. test/back_and_forward.py has one that does.
pub data LoneVisit {}

pub LoneVisit is Visits {
  fn displace(self, _earlier: Str, _name: Str) {}
}

pub const list_box = "Marks already erased"

pub const needs_a_harder_one =
  "None of the nine patterns applies here. This puzzle needs a harder one."

// Opening the page.

// Saved progress, for a player who isn't a newcomer.
pub const one_quick_dot = `{"records": [["pointing", {"recent": ["quick"]}]]}`
pub const one_miss = `{"records": [["pointing", {"recent": ["missed"]}]]}`

pub const five_misses =
  `{"records": [["pointing", {"recent": ["missed", "missed", "missed", "missed", "missed"]}]]}`

// A saved round, with just the fields that are given. It isn't the page's own type, so that a
// change to that one which stops old rounds from opening is noticed.
pub data PlantedRound {
  position: Text? = none,
  drilled: Technique? = none,
  effort: Effort? = none,
  has_free_hint: Bool? = none,
}

pub PlantedRound is Json

pub fn reload_on(tab: BrowserTab, round: PlantedRound) {
  tab.store(:session, "round", json.encode(round), is_heard: false)
  tab.reload()
}

// Opens the page as if it had been reloaded partway through this position.
pub fn open_on(position: Str, progress: Str? = none) -> BrowserTab {
  tab = open_tab("/")
  if progress is not none { tab.store(:local, "progress", progress) }
  reload_on(tab, PlantedRound { position: Text(position) })
  tab
}

// Puzzle A has just been entered, by a player who has one miss.
pub fn open_puzzle_a(erased: Str = "") -> BrowserTab {
  tab = open_on(many_ways, progress: one_miss)
  enter_puzzle(tab, puzzle_a, erased: erased)
  tab
}

pub fn open_studied() -> BrowserTab {
  tab = open_on(many_ways)
  tab.click("Show me")
  tab.click("Keep going")
  tab
}

pub fn open_unreadable() -> BrowserTab {
  tab = open_blank_tab()
  tab.store(:local, "progress", "not progress")
  tab.visit("/")
  tab
}

// Asking where something is moves a test to Chromium.
pub fn use_real_layout(tab: BrowserTab) { _ = tab.bounding_box(css(".panel")) }

// Playing.

pub fn tap_cells(tab: BrowserTab, names: Str) {
  for name in names.words() { tab.press_in(css("#{name}"), "space") }
}

pub fn fill_in(tab: BrowserTab, digit: Int, cell: Str, reason: Str) {
  tap_cells(tab, cell)
  tab.click("Erase {digit}")
  tap_cells(tab, reason)
}

pub fn give_answer(tab: BrowserTab, digit: Int, cell: Str, reason: Str) {
  fill_in(tab, digit, cell, reason)
  tab.click("Check")
}

pub fn answer_for(pattern: Pattern, exercise: Exercise) -> Answer {
  Answer { mark: pattern.erased(exercise.grid)[0], cells: pattern.cells(exercise.grid) }
}

// Gives this answer in place of whatever has been filled in.
pub fn submit(tab: BrowserTab, answer: Answer) {
  tab.click("Clear")
  names = answer.cells.map(cell => cell.name()).join(" ")
  fill_in(tab, answer.mark.digit, answer.mark.cell.name(), names)

  // The button would be disabled if this answer had just been refused.
  tab.press("c")
}

pub fn find_intended(tab: BrowserTab, seconds: Int) {
  exercise = current_exercise(tab)
  wait(1s * seconds + 0.5s)
  submit(tab, answer_for(exercise.intended, exercise))
}

pub fn hold_enter_on(tab: BrowserTab, target: Str) {
  tab.focus(target)
  tab.key_down("enter")
  tab.key_repeat("enter")
  tab.key_up("enter")
}

pub fn start_drill(tab: BrowserTab, title: Str) {
  tab.click("Patterns")
  tab.click("Drill {title}")
}

pub fn enter_puzzle(tab: BrowserTab, text: Str, erased: Str = "") {
  tab.click("Enter a puzzle")
  tab.type("Puzzle", text)
  if not erased.is_empty() { tab.type("Marks already erased", erased) }
  tab.click("Start")
}

pub fn forget_progress(tab: BrowserTab) {
  for label in ["Patterns", "Forget my progress", "Forget it", "Practice"] { tab.click(label) }
}

// Reading the page back.

// A dealt position is disguised, so a test learns it from what the tab has saved.
pub fn current_exercise(tab: BrowserTab) -> Exercise {
  round = json.try_decode<PlantedRound>(tab.stored(:session, "round") else "")
  exercise_of(round?.position else panic("no round is saved"))
}

pub fn heading(tab: BrowserTab) -> Text { tab.texts(css(".panel h2"))[0] }

pub fn verdict(tab: BrowserTab) -> Text { tab.texts(css(".verdict"))[0] }

pub fn marks(tab: BrowserTab, cell: Str) -> Text {
  tab.name_of(css("#{cell}")).replace("{cell}, marked ", "")
}

// The recent outcomes of the technique in this row of the mix.
pub fn outcomes(tab: BrowserTab, row: Int) -> Text {
  tab.name_of(css(".mix li:nth-child({row}) .dots"))
}

pub fn dots(tab: BrowserTab) -> Int { tab.count(css(".dot[data-tip]")) }

// The chances of the techniques that have joined the mix, from the easiest.
pub fn mix(tab: BrowserTab) -> Text { tab.texts(css(".chance:not(.joins)")).join(" ") }

pub fn tally(tab: BrowserTab, technique: Str) -> Text {
  tab.click("Patterns")
  said = tab.texts(css("#lesson-{technique} .tally"))[0]
  tab.click("Practice")
  said
}

pub fn is_told_of_loss(tab: BrowserTab) -> Bool {
  tab.is_visible("Your saved progress couldn't be read, so you're starting afresh.")
}

// The page says that it wrote this many digits, and rings as many.
pub fn expect_written(tab: BrowserTab, count: Int) {
  said = if count == 0 { Text("no") } else { "{count}" }
  expect tab.texts(css(".singles")) == ["Wrote {said} digits."] and tab.count(css(".ring")) == count
}

pub fn expect_main_button(tab: BrowserTab, label: Str) {
  expect tab.texts(css(".onward .primary")) == [Text(label)] and tab.is_focused(label)
}

pub fn expect_to_outlast_reload(tab: BrowserTab) {
  earlier =
    (tab.screen(), tab.texts(css(".mark")), tab.count(css(".ring")), tab.stored(:local, "progress"))
  tab.reload()
  expect (
    tab.screen(),
    tab.texts(css(".mark")),
    tab.count(css(".ring")),
    tab.stored(:local, "progress"),
  ) == earlier
}
