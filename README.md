# One Good Pencil Mark

A sudoku trainer for people who are stuck at the middle level. It serves a half-solved grid with
every candidate penciled in and no digit that can simply be written, and asks for one elimination.

1. Choose a mark to erase. Click it, or on a phone tap its cell and then the digit.
2. Tap the cells that justify it, and press Check.

The page draws the argument that it recognized, and lets you look through the other techniques that
would have worked. Techniques that you miss, overlook or find slowly then come up more often. The
Patterns tab has a worked example of each, a drill for each, and the keys.

From the easiest, the techniques are pointing, claiming, naked pair, hidden pair, naked triple,
hidden triple, X-wing, Y-wing and swordfish.

    stet run --watch    # serves it at http://127.0.0.1:8080
    stet test           # some of the page's tests need Chromium
    stet prove
    stet release        # writes the site to site/dist

It's written in Stet, whose pages are experimental. It has only been tried in Chromium, and not
with a screen reader.

## The rules that it keeps

### Proved

- **Any valid use of a supported technique is accepted,** whichever was intended, and nothing else
  is. If the same cells make several patterns, the easiest is named (`judge`).
- **An exercise is filed under a technique only if that one erases something and no easier one
  does** (`Exercise`).
- **An empty cell's marks always include its true digit.** They're exactly the digits that the cell
  can't see (`Exercise`, `Grid`).
- **No technique erases a true digit,** so no accepted answer does (`Pattern.spares_the_answer`).
- **Trouble earns practice.** The next technique is drawn by lottery. From the same record, a slow
  find leaves a technique more tickets than a quick one, and a miss more than either. A miss never
  takes tickets from it, and a technique that you've tried always keeps one (`Record`, `Progress`).

In the first two, a "valid use" is what `Pattern.erases` and `Pattern.cells` say it is. The proofs
show that the search finds every such use, and that each is sound. They don't show that those
definitions are as wide as a textbook's, or that each pattern is given the right name.

### Only tested

- The definitions and names agree with a separate, plain version of the nine techniques, on every
  position in the bank (`textbook.tests`).
- Each puzzle has exactly one solution, and no single is waiting in a position that's served.
- A position that's dealt for a technique is filed under that technique.
- That the page records each outcome against the right technique, and draws by those tickets.
- The clock, the percentages, and what's saved.
- Everything that's drawn or said: the grid, the arguments, the hints and the advice.

## Decisions where the brief is silent

- A technique "applies" only if it erases at least one mark.
- An answer names exactly the pattern's cells, in any order. The erased mark's own cell may be
  included or left out. Arguments outside the nine, such as quads and chains, are refused.
- Using a harder technique is a find for that technique, and counts as overlooking the intended one.
- A find is slow if it's over the par of the technique that was used: 1:00 for pointing and a naked
  pair, 1:15 for claiming, 1:30 for a hidden pair, 2:00 for a naked triple, 2:30 for an X-wing, 3:00
  for a hidden triple and a Y-wing, and 4:00 for a swordfish. The clock stops while the page is
  hidden or the guide is open.
- A hint or a wrong answer makes a find count as helped. Show me is a miss, and so is starting or
  stopping a drill after a hint or a wrong answer.
- A newcomer gets the four easiest techniques, and every third find brings in the next. One that's
  been drilled or used joins at once.
- Progress stays in the browser. An unfinished position and its clock outlast a reload, but a
  half-made answer doesn't.

## The code

| Where | What |
|-|-|
| site/src/rules | The grid, the techniques, the judge and the lottery, with their claims |
| site/src/drawing, site/src/words | What's drawn for an argument, and what's said about it |
| site/src/session.stet, history.stet | The state of an exercise, and the saved progress |
| site/src/views | The HTML and SVG |
| miner | The program that found the positions |

A position whose easiest step is a hidden triple takes seconds to find, so 30 for each technique
were mined ahead of time. The page relabels and reshuffles one each time, and files it afresh.
Mining them again takes about three minutes:

    stet build miner/main.stet && tmp/main > site/src/rules/bank.txt

The page uses Stet's look, tabs, dialog, tooltips, shortcuts and icons, and the cell cursor of
extra/data_table. It leaves out that package's table and grid, because the board isn't a list of
records, and the mix is nine bars in a fixed order with nothing to sort or filter. It leaves out
toasts too, because advice has to stay beside the answer while that's being mended.
