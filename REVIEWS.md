# Reviews

## 2027-01-09, at 7860022

**No bug was found.**

### What was tried

All of it was on the built page in Chromium, mostly with real key, mouse, touch and paste events.

- 879 puzzles, entered with random lists of erased marks and played to their ends in 1,435 steps,
  with random techniques, hints and reloads. A separate solver agreed on every grid, filing, accepted
  answer, way forward, struck mark, count of singles and ending. Each answer added one find.
- Odd lists and puzzles: other separators, other scripts' digits, invisible characters, markup, half
  an emoji, and pastes of 30,000 words or 100,000 characters.
- Refusals and Keep going at the three phone sizes, and at 320 by 568. The focus after each way of
  finishing, and after a reload. Double clicks, double taps, a held Enter, and Escape in the box.
- All nine drills, forgetting, Back, a copied tab, and storage that's full, blocked or cut short.
- Breeding puzzles to slow the search. The worst takes 0.7 s to refuse, or 2.8 s with the processor
  slowed four times, where the ones in test/never_freezes.py take about 0.1 s:
  `..........83...........59469...5.417..4................3......8..8...3.......675.`

Not tried: a real phone and its keyboard, another browser, or a screen reader.

### For the owner to decide

Each of these was seen. Puzzle A is the one in TICKET.md.

1. **Typing is still easy to lose for good.** Escape closes the entry box and drops both texts. N,
   "Next position" and a drill each drop an entered puzzle, with no question asked and no way back.
   At 844 by 390, "Next position" appears where Check was. So enter A, answer it, and tap Check twice,
   half a second apart: the puzzle is gone. A second tap within 0.4 s is safely ignored.
2. **A refused list gives away an answer,** as README.md's open question says. A with `123456789r5c3`
   says that r5c3 is 8. That costs no hint or slip, even while A is the open position. A with `4r1c1`
   is refused too, though a single fills r1c1 before the player would see any mark there.
3. **One kind of white space freezes the page, in a huge list.** Paste 30,000 copies of `2r5c3`, each
   followed by an ideographic space (U+3000). The paste takes 25 s and Start 10 s more, though no list
   may freeze the page. It isn't counted as a bug, since 3,000 copies take 0.4 s, and a bare text box
   in this Chromium, which has no font for that space, is just as slow.
4. **A copied tab records its position again.** Enter A, open a copy of the tab, and press Show me in
   both: hidden pair gets two misses. README.md says that nothing is recorded twice, but also that
   entering a puzzle again scores again.

### What's called proved

Two slips were planted in a scratch copy. One wrote in all of row 1 along with any single, and the
other made Keep going stay on the same position. All 211 claims were still proved, and a test caught
each slip. The committed code has neither, but README.md has to call those parts only tested.

## 2027-01-09, at 0a76e91

**Two bugs were found.** Puzzles A and B are the ones in TICKET.md.

### Bugs

1. **Back undoes play that was done later in the same tab.** It takes two visits in one tab. Below,
   "come back" means going to another site, and then opening the page again by its address or a
   bookmark. "Back" means pressing the browser's Back twice, to the first visit. Chromium has to have
   kept that visit in memory, which it did every time here.
   - *An entered puzzle is lost.* Open the page, come back, and enter A with `4r3c5`. Press Back, and
     then come back again. The tab should still have A, as it does if Back isn't pressed. It has the
     first visit's dealt position instead, and A and its list are gone for good. Going Forward at once
     would have shown A again.
   - *An erased mark returns, and one step is recorded twice.* Enter A, and come back. Erase the 2 in
     r5c3 because of r5c3 and r6c3, and keep going: r5c3 is marked 5 8. Press Back. It should still be
     5 8, since README.md says that a mark never comes back and nothing is recorded twice. It's
     2 3 5 8, the step is open again, and answering it gives hidden pair a second find. A dealt
     position does the same: Show me before and after Back leaves two misses.
   - *A hint from before "Forget my progress" reaches the new record.* With some progress, enter A,
     take a hint, come back, and forget the progress. Press Back. README.md says that forgetting drops
     the puzzle, and that nothing done before in that tab reaches the new record. But A is there with
     its hint, and "Leave this puzzle" records a miss of hidden pair.
   - *Hints are wiped.* On a dealt position, come back, take both hints, and press Back. The same
     position should still have its two hints and its time. It has no hints, and the earlier clock.
2. **"Forget my progress" is disabled while a copy of unreadable progress is kept.** This one is
   minor. Set `progress` in local storage to `{"records":{"poi`, and reload. Enter B, press Show me,
   and open Patterns. The text is now kept as `progress.unread`, and README.md says that the button
   works whenever there's such a copy. It's disabled, and a reload enables it.

### What was tried

All but the miner was on the released page in Chromium, in places that the last review left.

- 7,605 dealt positions in one sitting, in the mix and in drills, by scripted clicks. A separate solver
  agreed that each has one solution, and on its marks, filing and ways forward. It also agreed with
  1,963 hints, the advice on 9,746 wrong answers of all six kinds, and 14,808 explanations with their
  struck marks. A separate ledger agreed with the record and the percentages after each position, and
  the techniques came up about as often as their tickets say.
- With real key, mouse and touch events: Back and Forward across two visits, two windows that share
  the progress, forgetting in one of them, and unreadable progress. The shortcuts with Caps Lock, a
  Cyrillic layout and nothing focused. The clock against real time, in sight and hidden.
- Dark mode, and 13 more window sizes, from 280 by 653 to 1366 by 650.
- The miner, which wrote bank.txt again byte for byte, in under nine minutes.

Not tried: a real phone, another browser, or a screen reader.

### For the owner to decide

The last review's four items stand, since the code hasn't changed. There's one more:

1. **In a narrow window, the page scrolls most of the grid out of sight by itself.** At 683 by 650,
   which is half of a small laptop's screen, a newcomer's first sight of the grid has only rows 6 to 9
   whole. So has each position after Start or Keep going, and the clock runs while the player scrolls
   back. At 800 by 600 it's rows 7 to 9, and on a 768 by 950 tablet the top of row 1 is cut off. It
   isn't counted as a bug, since README.md promises the whole grid only at the three phone sizes.
