// "Forget my progress": when there's something to forget, and all that a yes erases.
import widgets/dialog
import ../saved_progress
import ../saved_round
import ../session
import ../typing

pub view ForgetButton() {
  // Any play may set a copy aside, so this looks afresh each time that the guide opens.
  var has_copy = saved_progress.finds_copy()

  // A puzzle, or what was typed, goes along with the progress but isn't progress itself.
  live can_forget = not saved_progress.is_newcomer or saved_progress.is_unreadable or @has_copy

  // Another tab may set a copy aside too, and this one doesn't hear of that while it's asleep.
  task look_again {
    loop {
      await Window.wait_for(["storage", "visibilitychange"])
      @has_copy = saved_progress.finds_copy()
    }
  }

  <button
    disabled={not @can_forget}
    on.click={
      await offer_to_forget()
      @has_copy = saved_progress.finds_copy()
    }
  >
    "Forget my progress"
  </button>
}

fn offer_to_forget() {
  is_sure = await dialog.confirm(
    "Forget your progress?",
    detail: "Your finds, misses and best times will be erased for good.",
    accept: "Forget it",
    is_destructive: true,
  )

  if is_sure { forget_all() }
}

fn forget_all() {
  claim session.play.is_fresh_start()
  claim typing.forget called
  claim never uses saved_progress.add_miss
  claim never uses saved_progress.add_find

  saved_progress.forget()
  typing.forget()
  saved_round.erase()

  // This comes last, so that it deals a newcomer's first position.
  session.start_afresh()
}
