# One Good Pencil Mark

A sudoku trainer for people who are stuck at the middle level. It serves a half-solved grid with
every candidate penciled in and no digit that can simply be written, and asks for one elimination.

1. Choose a mark to erase. Click it, or on a phone tap its cell and then the digit.
2. Tap the cells that justify it, and press Check.

The page draws the argument that it recognized, and lets you look through the other techniques that
would have worked. Techniques that you miss, overlook or find slowly then come up more often. The
Patterns tab has a worked example of each, a drill for each, and the keys. You can also enter a
puzzle of your own, less the marks that you've already erased, and keep going from any finished
position to see where it leads.

From the easiest, the techniques are pointing, claiming, naked pair, hidden pair, naked triple,
hidden triple, X-wing, Y-wing and swordfish.

    stet run --watch    # serves it at http://127.0.0.1:8080
    stet test --scripts # some of the page's tests need Chromium, and the scripts Python too
    stet prove
    stet release        # writes the site to site/dist

It's written in Stet, whose pages are experimental. It has only been tried in Chromium, and not
with a screen reader.

## The owner's decisions

- **A drill can't wipe out trouble with quick finds.** A quick find of the drilled technique stays
  out of its last five outcomes, and pushes none out. It's still a find, can be a best time, and
  makes the technique join the mix. Every other outcome in a drill counts in full, and so does a
  newcomer's first position. So a slow or helped find in a drill can still push out a miss.
- **Any window that's as large as a phone's shows the page's replies.** That's at least 390 by 664,
  or at least 667 by 375. The whole grid fits, and each new position, the digit buttons, the advice
  and the newest hint each appear wholly in sight with it. The page scrolls by itself if it has to. To
  make room, a short screen hides the panel's heading, and a small one cuts a long list of tapped
  cells short. The grid keeps its size at those two sizes, at 844 by 390 and at 1280 by 800.
- **After Back or Forward, a tab carries on from its latest play:** the position, marks, hints, slips,
  clock and drill. No erased mark returns, and no step is recorded twice. If you only left and went
  straight Back, everything is as you left it. There's one known limit: while a copy of the tab that
  was made by `window.open` is still open, Back can undo play from a later visit. The browser's own
  Duplicate hasn't been tried.
- **Only Check and the C key can cost a slip.** On a cell, Enter does just what Space does.
- **Once you've forgotten your progress, nothing that you did before in that tab comes back or reaches
  your new record.** A yes erases the progress, any copy that was set aside and what was typed, ends a
  drill, drops the open position unrecorded, and deals a newcomer's first. The button works whenever
  there's progress or such a copy. Another tab keeps its open position, hints and typing.
- **A player whose progress can't be read is told so** on the practice screen, until they next
  finish a position or forget their progress. Walking off doesn't finish one, even when it's a miss.
- **With forced colors,** the active step's label and the mix's bars show, and the five outcomes
  differ in shape. The guide says that boxes run from 1 to 9 in reading order.
- **Walking off isn't always a miss.** Closing the tab records nothing, and nor does leaving for a
  drill when only the clock has run.
- **A puzzle is accepted just when it has exactly one solution,** unless its list of erased marks is
  refused. It's 81 cells in reading order, with 0 or a dot for a blank. White space, `|`, `-` and `+`
  are ignored. Start refuses with the first of these: another character, not 81 cells, a repeated
  digit, no solution, more than one. No text may freeze the page. While the box is open, the clock
  stops and the shortcuts are off. An accepted puzzle ends a drill, leaves the open position as
  stopping a drill does, and is never disguised.
- **A puzzle starts without the marks in "Marks already erased",** and then singles are written. That
  box is optional, and takes words separated by white space or commas. A word is one or more digits
  from 1 to 9 and then a cell, in either case, so `23r5c3` is the 2 and the 3 in r5c3. No argument is
  asked for, and the marks earn nothing and cost nothing. One that's listed twice, or that wouldn't
  have been penciled in, is no mistake. With an empty list, the puzzle starts with every mark.
- **The puzzle's five refusals come first,** and go by its box alone. Then Start refuses the first
  word that isn't in that form, and shows it, cut short if it's long. If the word has a character
  beyond ASCII, the refusal gives the first one's number, even if that's been cut off. A refusal keeps
  both texts, changes nothing else, and goes once either is edited. No list may freeze the page.
- **A list that erases an empty cell's true digit is refused,** with the mark named, even if a single
  would have filled that cell.
- **The time that the browser itself takes to show a huge paste** doesn't count as freezing the page.
- **The boxes open empty, and offer "Bring back what I typed".** That refills both as they were when
  the box last closed with any text in it, by Start, Cancel or Escape, and starts nothing. It's offered
  only while both are empty and there's something to bring back. Each tab has its own.
- **Entering the same puzzle again scores again.** So does a copied tab, which is a tab of its own.
- **Keep going (K) erases all that the drawn argument strikes out.** After that, or Start, the page
  writes in singles, says how many, and makes them stand out. Then the puzzle is solved, or needs a
  harder pattern, or asks for an elimination afresh, with no technique named. The two endings record
  nothing. "Leave this puzzle" is a miss after a hint or a slip. None of this ends a drill.
- **Keep going is the main button, and has the focus,** on a finished position that was entered or
  reached by Keep going. On a dealt one and at the two endings, that's "Next position".
- **Once a puzzle has started, a mark only goes because a shown argument erases it, or a written
  digit rules it out.** It never comes back, nor does one that was left out at the start, and an empty
  cell never loses its true digit. Judging, filing, hints, advice and drawings go by the marks that
  are left.
- **A position that was entered, or reached by Keep going, may have been studied.** There, no find
  sets a best time, nothing is overlooked, and any quick find counts as a drilled technique's does.
  Other outcomes get their dots, but a miss of a technique that hasn't joined the mix records nothing.
- **A studied position outlasts a reload,** open or finished, and so do both endings. Nothing is
  recorded twice. Each tab has its own puzzle, and forgetting progress in that tab drops it.
- **The nine techniques can finish every dealt position.**
- **On a phone, or in any window that's as large,** a puzzle and its list can be typed, letters
  included, and a refusal read without scrolling by hand. Keep going and each reply to it come in
  sight with the whole grid.

## The rules that it keeps

### Proved

Exercises and answers:

- **Any valid use of a supported technique is accepted,** whichever was intended, and nothing else
  is. If the same cells make several patterns, the easiest is named (`judge`). A valid use only needs
  empty cells, and tapping them is enough to let it be checked (`any_use_can_be_given`).
- **An exercise is filed under a technique only if that one erases something and no easier one
  does** (`Exercise`).
- **The techniques are the ones in a textbook.** reason.stet defines the nine a second time, as a
  book would. On every grid, the page finds just those uses, with the same cells and names
  (agreement.stet).
- **No single is waiting** in an exercise. A single is a mark that's alone in its cell, or is its
  digit's only mark in a row, column or box.
- **An empty cell's marks always include its true digit.** They're exactly the digits that aren't in
  its row, column or box, less those that have been erased (`Exercise`, `Grid.new`).
- **No technique erases a true digit,** so no accepted answer does (`Pattern.spares_the_answer`).
- **The reason for refusing an answer is true** (`Flaw`). A player whose mark can go, and who only
  has to add cells or take some back, is always told that they're close.
- **The step that's chosen for Show me works.** So does each of the other ways forward, and no
  technique that applies is left out of them (step.stet).
- **Only the Check button and the shortcuts can have an answer judged** (app.stet). That the
  shortcut is C alone, and that only a wrong answer adds a slip, are only tested.

Entering a puzzle, and keeping going:

- **With no marks listed, a puzzle is accepted just when it has exactly one solution** and no stray
  character. A refusal gives the first problem that applies, and it's true. An accepted puzzle has
  just the typed digits, and every mark that they allow (entry.stet, search.stet). Which characters
  are digits, blanks, ignored or stray is only tested.
- **A list of erased marks is accepted just when each word is digits and then a cell, and none erases
  an empty cell's true digit.** A problem with the puzzle is reported first, and then the first badly
  formed word. An accepted list takes away just the marks that it names, and changes no digit
  (`read_entry`, `apply_list`, listing.stet). Splitting the list into words, and which true digit is
  named if there are several, are only tested.
- **The entry box never closes without keeping texts to bring back,** and empty ones don't replace
  those that were kept (app.stet, `typing.keep`). That they're the texts in the boxes, and bringing
  them back, are only tested.
- **Starting a puzzle records no find,** and the only miss that it can record is for the position
  that's being left (`session.start_puzzle`).
- **Once a puzzle has started, a mark goes just if an argument erases it or a written digit rules it
  out.** No mark comes back, listed or not, and no digit goes (`Stage.start`, `Stage.after`). Only
  Keep going applies an argument, and it uses the one that's being shown (`session.keep_going`).
- **Singles are written in until none is left.** Every digit that's written is right, and just the new
  ones stand out (`Position.after_singles`, `Stage.after`). That nothing but singles is written, so
  that no step is done for the player, is only tested.
- **A puzzle is called solved just when it's full,** and too hard just when it isn't full and no
  technique applies (`Stage`).

Your record, and what's dealt next. The next technique is drawn by lottery, so one with more tickets
comes up more often.

- **In a dealt position, a find is graded by its par.** It's helped after a hint or a slip, and
  otherwise it's slow just when it's over par. It changes only the records of the used and the
  intended techniques, and a miss changes only the intended one's (`Effort`, `Progress`).
- **Trouble in a dealt position earns practice.** Overlooking a technique, or finding it slowly or
  with help, leaves it more tickets than a quick find in the mix would have. A miss leaves it more
  than any find in the mix would have, and never makes it less likely. No find takes a technique's
  last ticket, and one that you've tried always has one. Each chance is rounded to the nearest percent
  (`Record`, `Progress`).
- **A quick find of the technique that's being drilled never takes a ticket from any technique.** It
  changes no outcomes, counts as a find, and brings the technique into the mix. Any other find in a
  drill's dealt positions counts as it does in the mix (`Progress.add_find`).
- **In a position that was entered, or reached by Keep going, a find sets no best time** and changes
  no other technique's record. A quick one leaves no outcome and takes no ticket. A miss counts just
  if its technique is in the mix (`Progress.add_studied_find`, `add_studied_miss`).
- **Every ticket is in the draw.** Apart from a drill and a newcomer's first position, the bank is
  asked for the technique that holds the drawn ticket (`saved_progress.draw_technique`, `dealer.deal`).
- **Forgetting your progress records nothing,** and leaves no drill, time, hint or slip
  (`forgetting.forget_all`). It drops the kept typing too (`typing.forget`). Erasing what the
  browser keeps is only tested.

The proofs stop in these places:

- They cover the rules, and little of how the page uses them. It's only tested that the page gathers
  the right answer, time, hints, slips and drill, and picks the right way to score a position. The
  same goes for what it does with a result: moving to the new position after Start or Keep going,
  showing it, and keeping it across a reload, Back or Forward.
- reason.stet is taken as the meaning of the techniques. It shares with the code the shape of the
  grid (geometry.stet) and the order of difficulty, which are only tested.
- They say nothing of a call that panics or never ends, or of how long one takes.
- Whatever cites app.stet, `session`, `saved_progress` or `typing` rests on Stet's experimental model of a
  page. The draw rests on the browser's random numbers being fair.

### Checked as it runs

- A position's solution obeys the rules of sudoku. That's checked whenever one is read or disguised.
- A dealt position is still an exercise once it's disguised, or else the deal panics.
- A saved position is replaced if it erases a true digit, or if it's neither an exercise nor a
  puzzle's ending. Unreadable progress is set aside.

### Only tested

- A third, plain version of the techniques agrees on every position in the bank, and on each step to
  the end of 54 of them, and of three puzzles with random lists of erased marks (`textbook.tests`).
- Each puzzle in the bank has exactly one solution. The nine techniques finish all 270, both by the
  easiest steps and, disguised, by random ones.
- That no text freezes the page. test/never_freezes.py times the built page on very long texts and
  lists, and on puzzles that were bred to slow its search. They take about a tenth of a second.
- That a listed mark stays gone after a reload, and which button is the main one and has the focus.
- That refusing or canceling an entry changes nothing, and that leaving a puzzle keeps the drill.
- A position that's dealt for a technique is filed under that technique, and all 30 get dealt.
- The pars, the order of difficulty, and the tickets that each outcome is worth.
- That the page records each outcome once, against the right technique. Whole sittings are compared
  with a plain ledger (`session.tests`).
- The clock, the best times, what's saved, and that progress is only forgotten after a yes.
- That only taking a hint changes what's been told about an open position, and that holding a key
  does no more than pressing it, apart from moving.
- Back and Forward, on examples and a random walk through a tab's history
  (test/back_and_forward.py).
- What's in sight on a phone (`practice.tests`) and in some 40 windows, on both sides of each size at
  which the styles change (test/in_sight.py). What shows with forced colors (test/forced_colors.py).
- When "Forget my progress" is enabled, and the number that a refusal gives for a character.
- The drawings and the wording. The hint and the figure are checked for every pattern in the bank,
  and the rest on examples.

## Decisions where the brief is silent

- A technique "applies" only if it erases at least one mark.
- An answer names exactly the pattern's cells, in any order. The erased mark's own cell may be
  included or left out. Arguments outside the nine, such as quads and chains, are refused.
- Using a harder technique is a find for that technique, and counts as overlooking the intended one.
- A find is slow if it's over the par of the technique that was used: 1:00 for pointing and a naked
  pair, 1:15 for claiming, 1:30 for a hidden pair, 2:00 for a naked triple, 2:30 for an X-wing, 3:00
  for a hidden triple and a Y-wing, and 4:00 for a swordfish. The clock stops while the page is
  hidden, or the guide or the entry box is open.
- A hint or a wrong answer makes a find count as helped. Show me is a miss, and so is starting or
  stopping a drill after a hint or a wrong answer.
- A position that's dealt in a drill, or to a newcomer, has its technique named from the start. That
  doesn't count as a hint.
- A newcomer's first position is a naked pair. Then they get the four easiest techniques, and every
  third find brings in the next. One that's been found or missed joins at once, as in a drill.
- Progress stays in the browser. An unfinished position and its clock outlast a reload, but a
  half-made answer doesn't. If the position has to be replaced, its clock, hints and slips go too.
- A dealt position that's finished doesn't outlast a reload. A studied one does, with whichever way
  forward was drawn. If storage is too full to save a step, a reload drops the position and any
  drill, so as not to go back to a step that's been played.
- Once the page has been opened again in a tab, Back or Forward to another visit acts as a reload.
- A tap outside the entry box doesn't close it. White space is Unicode's. A full grid that obeys the
  rules is accepted, as solved.
- What was typed outlasts a reload, if storage has room, and so does what was in a box that was still
  open. Either can then be brought back. A lone space counts as text.
- A window up to 820 wide is laid out as a phone is, with the grid above the panel if it's upright.
- A phone offers its number pad for the puzzle, which has no letters, and its whole keyboard for the
  list. A word that's out of form is refused ahead of a true digit, wherever each is in the list.
  It's cut short after 20 bytes. In the list, a byte order mark counts as white space.
- "Next position" and "Keep going" stay in the same places, whichever is the main button.
- A puzzle alone isn't progress, so it doesn't enable "Forget my progress".
- The guide's worked examples are never dealt, so they needn't be ones that can be finished.

## The code

| Where | What |
|-|-|
| site/src/rules | The grid, the techniques, the judge, the lottery and the search for solutions, with their claims |
| site/src/rules/reason.stet, agreement.stet | The techniques as a book states them, and the proof that they match. Neither runs |
| site/src/drawing, site/src/words | What's drawn for an argument, and what's said about it |
| site/src/session.stet, saved_progress.stet, slots.stet | The state of an exercise, the saved progress, and erasing them |
| site/src/visits.stet, typing.stet | Keeping an earlier visit from undoing a later one, and the texts to bring back |
| site/src/views | The HTML and SVG |
| miner | The program that found the positions |

A position whose easiest step is a hidden triple takes seconds to find, so 30 for each technique
were mined ahead of time. The page relabels and reshuffles one each time, and files it afresh.
Mining them again takes about ten minutes:

    stet build miner/main.stet && tmp/main > site/src/rules/bank.txt

The page uses Stet's look, tabs, dialog, tooltips, shortcuts and icons, and the cell cursor of
extra/data_table. It leaves out that package's table and grid, because the board isn't a list of
records, and the mix is nine bars in a fixed order with nothing to sort or filter. It leaves out
toasts too, because advice has to stay beside the answer while that's being mended.
