// These need a layout, so they run in Chromium.
import test_tabs { BrowserTab, css, open_blank_tab, wait }
import ../helpers {
  LoneVisit, PlantedRound, enter_puzzle, expect_written, fill_in, give_answer, list_box, marks,
  needs_a_harder_one, one_quick_dot, reload_on, start_drill, tap_cells,
}
import ../rules/geometry { all_cells }
import ../rules/helpers as positions { banked, many_ways, puzzle_a, puzzle_b }
import ../rules/step { intended_step }
import ../rules/technique { Technique }
import ../visits { Visits }

with test_tabs, Visits = LoneVisit {}

const phone_sizes = [(390, 664), (667, 375), (844, 390)]

// A tab, and the size of the phone's screen or the window that it's in.
data Viewport { tab: BrowserTab, width: Int, height: Int }

// This is the tab's first visit, unless there's a round to reload it on.
fn open_viewport(
  size: (Int, Int),
  progress: Str? = none,
  round: PlantedRound? = none,
  has_touch: Bool = true,
) -> Viewport {
  tab = open_blank_tab()
  if has_touch { tab.add_touch_screen() }
  tab.resize(size.0, size.1)
  if progress is not none { tab.store(:local, "progress", progress) }
  tab.visit("/")
  if round is some(planted) { reload_on(tab, planted) }
  Viewport { tab, width: size.0, height: size.1 }
}

fn Viewport.expect_on_screen(self, boxes: [test_tabs.BoundingBox]) {
  for box in boxes {
    expect 0.0 <= box.x.round() and (box.x + box.width).round() <= F64(@width)
    expect 0.0 <= box.y.round() and (box.y + box.height).round() <= F64(@height)
  }
}

// Each match has to be wholly on the screen, along with the whole grid, and not over it.
fn Viewport.expect_in_sight(self, target: Str) {
  grid = @tab.bounding_box(css(".paper"))
  boxes = @tab.bounding_boxes(target)
  @expect_on_screen(boxes + [grid])
  expect not boxes.any(box => box.overlaps(grid))

  // Shrinking the grid until its marks can't be read is no way to fit.
  expect grid.width >= 320.0
}

// A test's tap would scroll to its target, which the player mustn't have to.
fn Viewport.press(self, label: Str) {
  @expect_in_sight(label)
  @tab.tap(label)
}

test "on a phone, the digit buttons, the advice and each hint come in sight, with the whole grid" {
  set_time_limit(120s)
  round = PlantedRound { position: many_ways }
  phone = open_viewport(
    each(phone_sizes),
    progress: one_quick_dot,
    round: round,
    has_touch: each(true, false),
  )
  phone.tab.tap(css("#r9c4"))
  expect phone.tab.count(css(".picker button")) == 5
  phone.expect_in_sight(css(".picker button"))
  phone.press("Erase 9")
  phone.tab.tap(css("#r5c4"))
  phone.press("Check")
  advice =
    "You're close. There is a reason to erase the 9 in r9c4, but it takes more cells than those."
  phone.expect_in_sight(css(".refusal", text: advice))
  phone.press("Hint")
  phone.expect_in_sight(css(".hint", showing: "Pointing."))
  phone.press("Hint")
  phone.expect_in_sight(css(".hint", text: "Look at the 9s in box 5."))
}

// Swordfish has the longest hint, and too many cells get the longest advice.
test "so do the longest of them, whatever else the page has to show" {
  set_time_limit(120s)
  (size, is_drill) = (each(phone_sizes), each(false, true))
  exercise = banked(:swordfish)[0]
  drilled: Technique? = if is_drill { :swordfish } else { none }
  round = PlantedRound { position: exercise.position.text(), drilled, has_free_hint: is_drill }
  phone = open_viewport(size, progress: "not progress", round: round)
  phone.expect_in_sight(css(".unreadable, .hint"))

  empty_cells = all_cells().filter(cell => exercise.grid.digit_at(cell) is none)
  fullest = empty_cells.max_by(cell => exercise.grid.marks_at(cell).size) else panic("no cells")
  phone.tab.tap(css("#{fullest.name()}"))
  phone.expect_in_sight(css(".picker button"))
  phone.press("Clear")

  mark = intended_step(exercise).mark
  fill_in(phone.tab, mark.digit, mark.cell.name(), empty_cells.map(cell => cell.name()).join(" "))
  phone.press("Check")
  phone.expect_in_sight(css(".refusal", showing: "they aren't all part of it"))
  if not is_drill {
    phone.press("Hint")
    phone.expect_in_sight(css(".hint", showing: "Swordfish."))
  }

  phone.press("Hint")
  phone.expect_in_sight(css(".hint", showing: "Look at"))
}

test "so does the free hint, for a newcomer who's told of their loss and when a drill starts" {
  set_time_limit(120s)
  phone = open_viewport(each(phone_sizes), progress: "not progress")
  phone.expect_in_sight(css(".unreadable, .hint"))
  start_drill(phone.tab, "Swordfish")
  phone.expect_in_sight(css(".hint", showing: "Swordfish."))
}

test "each reply comes in sight even if the page had been scrolled away" {
  set_time_limit(120s)
  round = PlantedRound { position: many_ways }
  phone = open_viewport(each(phone_sizes), progress: one_quick_dot, round: round)
  tab = phone.tab
  tab.focus(css("#r9c4"))
  steps = [
    ("space", ".picker button"),
    ("9 up up up space c", ".refusal"),
    ("h", ".hint:has(strong)"),
    ("h", ".hint:not(:has(strong))"),
  ]

  for (keys, reply) in steps {
    for key in keys.words() {
      tab.scroll_by(css(".panel"), 0.0, 500.0)
      tab.press(key)
    }

    phone.expect_in_sight(css(reply))
  }

  tab.click("Show me")
  tab.scroll_by(css(".panel"), 0.0, 500.0)
  tab.press("n")
  phone.expect_in_sight("Check")
}

fn Viewport.start(self, text: Str) {
  @tab.type("Puzzle", text)
  @expect_on_screen(@tab.bounding_boxes(css(".entry :is(textarea, button, .preview)")))
  @tab.tap("Start")
}

test "on a phone, a puzzle can be typed and its refusal read without scrolling" {
  set_time_limit(120s)
  phone = open_viewport(each(phone_sizes), progress: one_quick_dot)
  phone.press("Enter a puzzle")
  for text in ["1 2 3 | 4 5 6 | 7 8 9\n".repeat(9), "…\n".repeat(40)] {
    phone.start(text)
    boxes = phone.tab.bounding_boxes(css(".entry :is(textarea, button, .preview, .problem)"))
    expect boxes.size == 6
    phone.expect_on_screen(boxes)
  }
}

test "and so can a list, with letters, however long the word that's refused" {
  set_time_limit(120s)
  phone = open_viewport(each(phone_sizes), progress: one_quick_dot)
  tab = phone.tab
  phone.press("Enter a puzzle")
  tab.paste("Puzzle", puzzle_a)
  expect tab.attribute(list_box, "inputmode") is none
  (accented, widest) = ("x".repeat(30) + "é", "W".repeat(30) + "﷽")
  for list in ["4r1c1", "W".repeat(50), "﷽".repeat(50), accented, widest, "x".repeat(100_000)] {
    tab.type(list_box, "")
    tab.paste(list_box, list)
    tab.tap("Start")
    boxes = tab.bounding_boxes(css(".entry :is(textarea, label, .help, button, .problem)"))
    expect boxes.size == 8 and not tab.overflows_horizontally(css(".problem"))
    phone.expect_on_screen(boxes)
    expect tab.has_text(css(".problem"), "U+00E9") == (list == accented)

    // Nothing is hidden by the dialog's own edge, either.
    frame = tab.bounding_box(css("#entry"))
    expect boxes.all(box => frame.y <= box.y and box.y + box.height <= frame.y + frame.height)
  }

  expect tab.has_text(css(".problem"), "“{"x".repeat(20)}…”")
}

test "Keep going and each reply to it come in sight, with the whole grid" {
  set_time_limit(120s)
  (puzzle, steps, ending) = each((puzzle_a, 2, "Solved."), (puzzle_b, 1, needs_a_harder_one))
  phone = open_viewport(each(phone_sizes), progress: "not progress")
  phone.press("Enter a puzzle")
  phone.start(puzzle)
  for _ in 0..steps {
    phone.expect_in_sight(css(".singles"))
    phone.expect_in_sight("Leave this puzzle")
    phone.press("Show me")
    wait(1s)  // A press in the same place at once would be ignored as a double one.
    phone.press("Keep going")
  }

  phone.expect_in_sight(css(".account", showing: ending))
  phone.press("Next position")
}

test "so do they after the longest explanation, in a drill, with the page scrolled away" {
  set_time_limit(120s)
  round = PlantedRound { position: many_ways, drilled: :pointing }
  phone = open_viewport(each(phone_sizes), progress: one_quick_dot, round: round)
  give_answer(phone.tab, 7, "r1c2", "r2c4 r2c8 r6c4 r6c8 r8c2 r8c4 r8c8")
  phone.expect_in_sight("Keep going")
  phone.tab.scroll_by(css(".panel"), 0.0, 500.0)
  phone.tab.click("Pointing")
  phone.expect_in_sight(css(".account, .onward"))
  phone.tab.scroll_by(css(".panel"), 0.0, 500.0)
  phone.tab.press("k")
  phone.expect_in_sight(css(".parts, .buttons, .so-far"))
  phone.press("Hint")
  phone.expect_in_sight(css(".hint"))
}

test "in a narrow window, the whole grid is in sight at first, and with each reply" {
  set_time_limit(120s)
  window = open_viewport(each((683, 650), (800, 600), (540, 720), (768, 950)), has_touch: false)
  tab = window.tab
  window.expect_in_sight(css(".hint"))
  enter_puzzle(tab, puzzle_a)
  window.expect_in_sight(css(".singles"))
  for hint in ["Hidden pair.", "Look in"] {
    tab.click("Hint")
    window.expect_in_sight(css(".hint", showing: hint))
  }

  for (digit, reply) in [(5, ".refusal"), (2, ".onward button")] {
    tab.click("Clear")
    tap_cells(tab, "r5c3")
    window.expect_in_sight(css(".picker button"))
    tab.click("Erase {digit}")
    tap_cells(tab, "r5c3 r6c3")
    tab.click("Check")
    window.expect_in_sight(css(reply))
  }

  tab.press("k")
  window.expect_in_sight(css(".singles"))
}

test "the panel is below the grid or beside it, and only a short window hides its heading" {
  set_time_limit(120s)
  (size, is_beside, has_heading) = each(
    ((666, 664), false, false),
    ((768, 950), false, true),
    ((667, 664), true, false),
    ((820, 740), true, false),
    ((820, 741), true, true),
  )

  tab = open_viewport(size).tab
  enter_puzzle(tab, puzzle_a)
  (grid, panel) = (tab.bounding_box(css(".paper")), tab.bounding_box(css(".panel")))
  expect (panel.x >= grid.x + grid.width) == is_beside
  expect (panel.y >= grid.y + grid.height) == not is_beside
  expect (tab.bounding_box(css(".panel h2")).height > 1.0) == has_heading
}

test "the grid is no smaller than it's been, on a phone or a laptop" {
  (size, least) =
    each(((390, 664), 332.0), ((667, 375), 332.0), ((844, 390), 347.0), ((1280, 800), 664.0))
  tab = open_viewport(size, progress: one_quick_dot).tab
  expect tab.bounding_box(css(".paper")).width.round() >= least
}

test "on a phone, typing that was lost to Escape or to Next position can be brought back" {
  set_time_limit(120s)
  phone = open_viewport(each(phone_sizes))
  (tab, offer) = (phone.tab, "Bring back what I typed")
  tab.click("Enter a puzzle")
  expect not tab.is_visible(offer)
  tab.type("Puzzle", puzzle_a[..60])
  tab.type(list_box, "4r3c5")
  tab.press("escape")
  for label in ["Enter a puzzle", "Cancel", "Enter a puzzle"] { tab.click(label) }
  phone.expect_on_screen(tab.bounding_boxes(css(".entry :is(textarea, button)")))
  tab.tap(offer)
  expect tab.value("Puzzle") == puzzle_a[..60] and tab.value(list_box) == "4r3c5"

  tab.type("Puzzle", puzzle_a)
  for label in ["Start", "Show me", "Next position", "Enter a puzzle", offer, "Start"] {
    wait(1s)
    tab.tap(label)
  }

  expect_written(tab, 16)
  expect marks(tab, "r3c5") == "1 3"
}
