// The notes at the foot of the guide.
import widgets/dialog
import widgets/shortcuts
import ../commands
import ../history
import ../rules/record { Outcome }
import ../session
import ./mix { Dot }

pub view Reference() {
  <div class="reference">
    <section>
      <h3>"How the mix is chosen"</h3>
      <p>
        "Each position is filed under the easiest pattern that works in it. The next one is drawn "
        "by lottery. A pattern has one ticket, and more for each of its last five outcomes, or one "
        "for each that's still to come. It counts as overlooked when you use a harder one."
      </p>
      <ul>
        for outcome in Outcome.all {
          <li>
            <Dot outcome={outcome}/>"{outcome.label}: {outcome.trouble.with_noun("extra ticket")}"
          </li>
        }
      </ul>
      <p>
        "A drill names its pattern, so a quick find of that pattern stays out of its last five "
        "outcomes, and pushes none out. It still counts as a find, can be a best time, and brings "
        "the pattern into the mix. Everything else in a drill counts as usual."
      </p>
    </section>
    <section>
      <h3>"Keys"</h3>
      <p>
        "In the grid, the arrows move, a digit chooses that mark, and Space or Enter taps the cell."
      </p>
      <shortcuts.Sheet commands={commands.all}/>
    </section>
    <section>
      <h3>"Your progress"</h3>
      <p>"It's kept in this browser, and isn't sent anywhere."</p>
      <button disabled={not history.can_forget} on.click={await offer_to_forget()}>
        "Forget my progress"
      </button>
    </section>
  </div>
  <dialog.ConfirmDialog/>
}

fn offer_to_forget() {
  is_sure = await dialog.confirm(
    "Forget your progress?",
    detail: "Your finds, misses and best times will be erased for good.",
    accept: "Forget it",
    is_destructive: true,
  )

  if is_sure { session.start_afresh() }
}
