// The notes at the foot of the guide.
import widgets/dialog
import widgets/shortcuts
import ../commands
import ../rules/record { Outcome }
import ./forgetting { ForgetButton }
import ./mix { Dot }

pub view Reference() {
  <div class="reference">
    <section>
      <h3>"How the mix is chosen"</h3>
      <p>
        "Each position is filed under the easiest pattern that works in it. The next one is drawn "
        "by lottery. A pattern has one ticket, and more for each of its last five outcomes, or one "
        "for each that's still to come. It counts as overlooked when you use a harder one."
      </p>
      <ul>
        for outcome in Outcome.all {
          <li>
            <Dot outcome={outcome}/>"{outcome.label}: {outcome.trouble.with_noun("extra ticket")}"
          </li>
        }
      </ul>
      <p>
        "A drill names its pattern, so a quick find of that pattern stays out of its last five "
        "outcomes, and pushes none out. It still counts as a find, can be a best time, and brings "
        "the pattern into the mix. Everything else in a drill counts as usual."
      </p>
    </section>
    <section>
      <h3>"Your own puzzle"</h3>
      <p>
        "On the practice screen, “Enter a puzzle” takes 81 cells in reading order: 1 to 9, or 0 or a "
        "dot for a blank. Spaces, new lines, |, - and + are ignored. The puzzle has to have exactly "
        "one solution, and starting it ends a drill."
      </p>
      <p>
        "To start from where you're stuck, fill in “Marks already erased”, with spaces or commas "
        "between the words. A word is one or more digits and then a cell, so 23r5c3 is the 2 and the "
        "3 in r5c3. Those marks need no argument, and earn and cost nothing. A list that erases an "
        "empty cell's true answer is refused. While both boxes are empty, “Bring back what I typed” "
        "refills them with what you last left there."
      </p>
      <p>
        "You may have studied a position that you entered, or reached by keeping going. So there, no "
        "find is a best time, nothing is overlooked, and a quick find gets no dot. A miss only counts "
        "if its pattern has joined your mix."
      </p>
    </section>
    <section>
      <h3>"Keeping going"</h3>
      <p>
        "After any position, “Keep going” erases every mark that the drawn argument strikes out. "
        "The page then writes in and rings the singles, which are digits that are alone in a cell, "
        "row, column or box, and asks for the next mark."
      </p>
      <p>
        "The nine patterns can finish any position that's dealt, but your own puzzle may need a "
        "harder one. “Leave this puzzle” deals the next position, and is a miss after a hint or a slip."
      </p>
    </section>
    <section>
      <h3>"Keys"</h3>
      <p>
        "In the grid, the arrows move, a digit chooses that mark, and Space or Enter taps the cell."
      </p>
      <shortcuts.Sheet commands={commands.all}/>
    </section>
    <section>
      <h3>"Your progress"</h3>
      <p>"It's kept in this browser, and isn't sent anywhere."</p>
      <ForgetButton/>
    </section>
  </div>
  <dialog.ConfirmDialog/>
}
