# Reviews

## 2027-01-09, at 7860022

**No bug was found.**

### What was tried

All of it was on the built page in Chromium, mostly with real key, mouse, touch and paste events.

- 879 puzzles, entered with random lists of erased marks and played to their ends in 1,435 steps,
  with random techniques, hints and reloads. A separate solver agreed on every grid, filing, accepted
  answer, way forward, struck mark, count of singles and ending. Each answer added one find.
- Odd lists and puzzles: other separators, other scripts' digits, invisible characters, markup, half
  an emoji, and pastes of 30,000 words or 100,000 characters.
- Refusals and Keep going at the three phone sizes, and at 320 by 568. The focus after each way of
  finishing, and after a reload. Double clicks, double taps, a held Enter, and Escape in the box.
- All nine drills, forgetting, Back, a copied tab, and storage that's full, blocked or cut short.
- Breeding puzzles to slow the search. The worst takes 0.7 s to refuse, or 2.8 s with the processor
  slowed four times, where the ones in test/never_freezes.py take about 0.1 s:
  `..........83...........59469...5.417..4................3......8..8...3.......675.`

Not tried: a real phone and its keyboard, another browser, or a screen reader.

### For the owner to decide

Each of these was seen. Puzzle A is the one in TICKET.md.

1. **Typing is still easy to lose for good.** Escape closes the entry box and drops both texts. N,
   "Next position" and a drill each drop an entered puzzle, with no question asked and no way back.
   At 844 by 390, "Next position" appears where Check was. So enter A, answer it, and tap Check twice,
   half a second apart: the puzzle is gone. A second tap within 0.4 s is safely ignored.
2. **A refused list gives away an answer,** as README.md's open question says. A with `123456789r5c3`
   says that r5c3 is 8. That costs no hint or slip, even while A is the open position. A with `4r1c1`
   is refused too, though a single fills r1c1 before the player would see any mark there.
3. **One kind of white space freezes the page, in a huge list.** Paste 30,000 copies of `2r5c3`, each
   followed by an ideographic space (U+3000). The paste takes 25 s and Start 10 s more, though no list
   may freeze the page. It isn't counted as a bug, since 3,000 copies take 0.4 s, and a bare text box
   in this Chromium, which has no font for that space, is just as slow.
4. **A copied tab records its position again.** Enter A, open a copy of the tab, and press Show me in
   both: hidden pair gets two misses. README.md says that nothing is recorded twice, but also that
   entering a puzzle again scores again.

### What's called proved

Two slips were planted in a scratch copy. One wrote in all of row 1 along with any single, and the
other made Keep going stay on the same position. All 211 claims were still proved, and a test caught
each slip. The committed code has neither, but README.md has to call those parts only tested.
