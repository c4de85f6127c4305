# One Good Pencil Mark

This is a sudoku trainer for people who are stuck at the middle level. It serves a half-solved grid
with every candidate penciled in, and asks you to erase one mark and tap the cells that justify it.
It then draws the argument that it recognized, and lets you look through the others that would have
worked. Techniques that you miss, overlook or find slowly come up more often.

You can also enter a puzzle of your own, and keep going from any finished position. The Patterns tab
has a worked example and a drill for each technique, and lists the keys.

## Running it

    stet run --watch    # serves it at http://127.0.0.1:8080
    stet test --scripts # some of the tests need Chromium, and the scripts need Python too
    stet prove
    stet release        # writes the site to site/dist

It's written in Stet, whose pages are experimental. It has only been tried in Chromium, and not on a
real phone or with a screen reader.

## A first puzzle

A cell is named by its row and column, so r5c3 is in row 5 and column 3.

1. Press "Enter a puzzle", paste this into the first box, and press Start. The page writes in 16
   digits.

       ..96723..8......1..5.........63....5...4.7...1....92.........3..8......6..42839..

2. Click the small 2 in r5c3. On a phone, tap that cell and then the 2 in the panel.
3. Click r5c3 and r6c3, and press Check. The page draws a hidden pair.
4. Press "Keep going". Those two cells are now marked just 5 and 8.
5. Click the small 5 in r6c5, then r6c3 and r6c4, and press Check. That's a naked pair.
6. Press "Keep going". The page writes in the last 41 digits, and says "Solved."

## What is proved, and what is only tested

The reasoning is proved for every input: which answers are right, how a position is filed, which
puzzles are accepted, which marks can go, and how an outcome changes your record. Each subject below
lists its proved rules, with where the claims are, and then the rest. The proofs have these limits:

- They say little of how the page uses the rules. It's only tested that the page gathers the right
  answer, time, hints, slips and drill, picks the right way to score, and moves to and shows the
  result. The drawings and the wording are only tested too, mostly on examples.
- They take reason.stet as the meaning of the techniques. It shares the shape of the grid and the
  order of difficulty with the code, and those are only tested.
- They say nothing of a call that panics or never ends, or of how long one takes.
- Claims outside site/src/rules rest on Stet's experimental model of a page.

Two plain models check the code in tests. textbook.tests has a third version of the techniques, which
agrees on every position in the bank, and on each step through 54 of them and through three puzzles
with random marks erased. ledger.tests keeps the score of whole sittings.

## The rules

### Exercises and answers

From the easiest, the nine techniques are pointing, claiming, naked pair, hidden pair, naked triple,
hidden triple, X-wing, Y-wing and swordfish. One *applies* if it erases at least one mark. A *single*
is a mark that's alone in its cell, or is its digit's only mark in a row, column or box.

These are proved:

- The page finds just the uses of the techniques that a textbook would, with the same cells and names
  (agreement.stet).
- An exercise has no single, and is filed under the easiest technique that applies (`Exercise`).
- An empty cell's marks are the digits that aren't in its row, column or box, less those that have
  been erased. They always include its true digit, which no technique erases (`Grid.new`, `Exercise`,
  `Pattern.spares_the_answer`).
- Any valid use of the nine is accepted, whichever was intended, and nothing else is, not even a quad
  or a chain. An answer names exactly the pattern's cells, in any order, with or without the erased
  mark's own. If they make several patterns, the easiest is named (`judge`). Tapping empty cells is
  enough to give any such answer (`any_use_can_be_given`).
- The reason for refusing an answer is true. If your mark can go, and you only have to add cells or
  take some back, you're told that you're close (`Flaw`).
- The step that "Show me" chooses works. So do the other ways forward, which leave out no technique
  that applies (step.stet).
- Only the Check button and the shortcuts can have an answer judged (app.stet).

These are only tested:

- C is the one shortcut that checks, and only a wrong answer is a *slip*. On a cell, Enter does just
  what Space does. Holding a key does no more than pressing it, apart from moving.
- The first hint names the technique, and the second says where it is. A position that's dealt in a
  drill, or to a newcomer, has its technique named from the start, which doesn't count as a hint.
  Only taking a hint changes what you've been told about an open position.

### What is dealt

The next technique is drawn by lottery, so one with more tickets comes up more often. The techniques
that have tickets are *the mix*. A *drill* deals just one technique until it's stopped.

These are proved:

- The mix starts with the four easiest techniques, and every third find brings in the next. One
  that has been found, or has an outcome, joins at once, and never loses its last ticket
  (`Progress.tickets`).
- Apart from a drill and a newcomer's first position, every ticket is in the draw, and the bank is
  asked for the technique that holds the drawn one (`draw_technique`, `dealer.deal`). That rests on
  the browser's random numbers being fair. Each chance is given to the nearest percent.

These are only tested:

- A newcomer's first position is a naked pair.
- The bank has 30 positions for each technique, which are filed under it and all get dealt. Each has
  exactly one solution, and the nine techniques can finish it. The guide's worked examples are never
  dealt, so they needn't be ones that can be finished.

The page also checks, as it runs, that each solution obeys the rules of sudoku, and that a dealt
position is still an exercise once it's disguised. If it isn't, the deal panics.

### Scoring

A technique's tickets go by its last five outcomes, which are shown as dots. A position is *studied*
if it was entered or reached by "Keep going", since you may have seen it before its clock started.

These are proved (record.stet, progress.stet):

- A find is *helped* after a hint or a slip. Otherwise it's *slow* if it's over the par of the
  technique that was used, and *quick* if it isn't.
- In a dealt position, a find counts for the technique that was used. If that's a harder one, the
  intended one is *overlooked*. A *miss* counts against the intended one. No other record changes.
- There, overlooking a technique, or finding it slowly or with help, leaves it more tickets than a
  quick find in the mix would have. A miss leaves it more than any find in the mix would have, and
  never makes it less likely. No find takes a technique out of the mix.
- A quick find of the technique that's being drilled leaves no outcome and pushes none out, so it
  takes no ticket from any technique. It's still a find. Any other find in a drill's dealt positions
  counts in full, so a slow or helped one can push out a miss.
- In a studied position, no find sets a best time and nothing is overlooked. Any quick find leaves no
  outcome, as in a drill, and the others get their dots. A miss counts just if its technique is in the
  mix.
- Starting a puzzle records no find, and the only miss that it can record is for the position that's
  being left (`session.start_puzzle`).

These are only tested:

- Par is 1:00 for pointing and a naked pair, 1:15 for claiming, 1:30 for a hidden pair, 2:00 for a
  naked triple, 2:30 for an X-wing, 3:00 for a hidden triple and a Y-wing, and 4:00 for a swordfish.
  The guide gives the tickets that each outcome is worth.
- The clock stops while the page is hidden, or the guide or the entry box is open.
- In a dealt position, a find without help can be a best time, even in a drill. A newcomer's first
  position counts in full.
- "Show me" is a miss. After a hint or a slip, so is walking off, by starting or stopping a drill,
  starting a puzzle or pressing "Leave this puzzle". Walking off when only the clock has run records
  nothing, and nor does closing the tab.
- Each outcome is recorded once. Entering the same puzzle again scores again. So does a copied tab,
  which is a tab of its own, though no test copies one.

### Entering a puzzle

A puzzle is 81 cells in reading order, with 0 or a dot for a blank. The box "Marks already erased" may
list words, each of which is one or more digits from 1 to 9 and then a cell, in either case. So
`23r5c3` is the 2 and the 3 in r5c3.

These are proved (entry.stet, listing.stet, search.stet):

- Start accepts a puzzle just when it has none of these problems, and otherwise reports the first: a
  stray character, not 81 cells, a repeated digit, no solution, more than one solution, a listed word
  that's out of form, or a listed mark that's an empty cell's true digit. That last is refused even
  if a single would have filled the cell. Of several words that are out of form, the first is named.
- An accepted puzzle has just the typed digits, and every mark that they allow apart from the listed
  ones, which need no argument. A mark that's listed twice, or that wouldn't have been penciled in, is
  no mistake.
- Starting a puzzle ends a drill (`session.start_puzzle`).
- The box never closes without keeping texts to bring back, and empty ones don't replace those that
  were kept (app.stet, `typing.keep`).

These are only tested:

- In a puzzle, Unicode's white space, `|`, `-` and `+` are ignored, and anything else but a digit or a
  dot is stray. A list's words are separated by commas or white space, which there includes a byte
  order mark.
- An entered puzzle is never disguised, and its listed marks earn nothing and cost nothing. A full
  grid that obeys the rules is accepted as solved.
- A refusal names the first true digit in the list. It cuts a word short after 20 bytes, and gives
  the number of the word's first character beyond ASCII, even if that has been cut off.
- A refusal keeps both texts, and goes once either is edited. Refusing or canceling changes nothing
  else. While the box is open the shortcuts are off, and a tap outside doesn't close it.
- The boxes open empty. While they both are, and there's something to bring back, they offer "Bring
  back what I typed". That starts nothing, and refills both as they were when the box last closed with
  any text in it, even a lone space, by Start, Cancel or Escape.
- No text or list may freeze the page, apart from the time that the browser itself takes to show a
  huge paste.

### Keeping going

These are proved (stage.stet, position.stet):

- Only "Keep going" applies an argument, and it erases all that the drawn one strikes out
  (`session.keep_going`).
- After that, or Start, singles are written in until none is left. Every digit that's written is
  right, and just the new ones stand out.
- Once a puzzle has started, a mark goes just if an argument erases it or a written digit rules it
  out. No mark comes back, listed or not, and no digit goes.
- A puzzle is called solved just when it's full. It's said to need a harder pattern just when it isn't
  full and no technique applies.

These are only tested:

- Nothing but singles is written, so no step is done for you, and the page says how many there were.
- If the puzzle hasn't ended, the page asks for an elimination afresh, with no technique named.
  Judging, filing, hints, advice and drawings go by the marks that are left.
- The two endings record nothing. Neither they, nor keeping going, nor leaving a puzzle ends a drill.
- On a finished position that's studied, "Keep going" (K) is the main button and has the focus. On a
  dealt one, and at the two endings, that's "Next position". The two keep their places either way.

### What the browser keeps

All of these are only tested:

- Your progress stays in the browser, and its tabs share it. Each tab has its own position, drill and
  typing.
- A drill outlasts a reload, and so does an open position with its clock, hints and slips, but a
  half-made answer doesn't. A finished position only does if it's studied, with whichever way forward
  was drawn. So do both endings.
- What was typed outlasts a reload if storage has room, even if the box was still open, and can then
  be brought back.
- If storage is too full to save a step, a reload drops the position and any drill, so as not to go
  back to a step that's been played.
- If you only left and went straight Back, everything is as you left it. Once the page has been opened
  again in the tab, Back or Forward to another visit acts as a reload, and carries on from the tab's
  latest play. There's one known limit: while a copy of the tab that was made by `window.open` is
  still open, Back can undo play from a later visit. The browser's own Duplicate hasn't been tried.

The page checks what was saved as it opens it. A position is replaced, and its clock, hints and slips
dropped, if it erases a true digit or is neither an exercise nor a puzzle's ending. Progress that
can't be read is set aside. The practice screen then says so until you next finish a position, which
walking off doesn't do, or forget your progress.

### Forgetting your progress

It's proved that forgetting records nothing, leaves no drill, time, hint or slip, and drops the texts
to bring back (`forgetting.forget_all`). These are only tested:

- "Forget my progress" works just when there's progress, or a copy that was set aside. A puzzle alone
  isn't progress.
- It asks first. A yes erases the progress and any such copy, drops the tab's position or puzzle, and
  deals a newcomer's first. Nothing that you did before in that tab comes back, or reaches your new
  record. Another tab keeps its open position, hints and typing.

### Phones, windows and colors

All of these are only tested. The first three hold in any window that's as large as a phone's, which
is at least 390 by 664, or at least 667 by 375.

- The whole grid fits. Each new position, the digit buttons, the advice, the newest hint, "Keep
  going" and each reply to it appear wholly in sight with the grid. The page scrolls by itself if it
  has to.
- A puzzle and its list can be typed, and a refusal read, without scrolling by hand. A phone offers
  its number pad for the puzzle, and its whole keyboard for the list.
- A window up to 820 wide is laid out as a phone is, with the grid above the panel if it's upright. To
  make room, a short one hides the panel's heading, and a small one cuts a long list of tapped cells
  short. site/layouts.css gives the exact limits.
- The grid is at least 332 pixels wide at 390 by 664 and at 667 by 375, 347 at 844 by 390, and 664 at
  1280 by 800.
- With forced colors, the active step's label and the mix's bars show, and the five outcomes differ in
  shape.
- The guide says that boxes run from 1 to 9 in reading order.

## The code

| Where | What |
|-|-|
| site/src/rules | The grid, the techniques, the judge, the lottery and the search for solutions, with their claims |
| site/src/rules/reason.stet, agreement.stet | The techniques as a book states them, and the proof that the code matches. Neither runs |
| site/src/drawing, site/src/words | What's drawn for an argument, and what's said about it |
| site/src/app.stet | The page's frame, and the claims about the whole page |
| site/src/session.stet, dealer.stet | The position that's being played, what the player can do to it, and dealing the next |
| site/src/commands.stet | The shortcuts, and the commands that also move the focus |
| site/src/screens.stet | Which screen is showing, and whether the entry box is open |
| site/src/saved_round.stet, saved_progress.stet, typing.stet | What the browser keeps: a tab's round, the player's progress, and the texts to bring back |
| site/src/slots.stet, visits.stet | Erasing what's kept along with its copies, and keeping an earlier visit from undoing a later one |
| site/src/views | The HTML and SVG, each file with its own styles. forgetting.stet decides what can be forgotten |
| site/style.css, layouts.css | The colors and shared styles, and every rule that goes by the window's size |
| site/src/tests | The tests of subjects that span several files, such as drills and the clock. Other tests are beside their code, and share helpers.tests |
| test | Scripts that drive the built page in Chromium, for Back and Forward, forced colors, what's in sight in some 40 windows, and texts that might freeze it. They share test/support |
| miner | The program that found the bank's positions |

A position whose easiest step is a hidden triple takes seconds to find, so the bank was mined ahead of
time. The page disguises a position each time that it's dealt, by relabeling and reshuffling it, and
files it afresh. Mining the bank again takes about ten minutes:

    stet build miner/main.stet && tmp/main > site/src/rules/bank.txt

The page uses Stet's look, tabs, dialog, tooltips, shortcuts and icons, and the cell cursor of
extra/data_table. It leaves out that package's table and grid, because the board isn't a list of
records, and the mix is nine bars in a fixed order with nothing to sort or filter. It leaves out
toasts too, because advice has to stay beside the answer while that's being mended.
