// The player's progress, which is kept in the browser and shared by its tabs.
import storage
import ./rules/play { Play }
import ./rules/progress { Progress }
import ./rules/technique { Technique }
import ./slots

live saved = storage.slot("progress", Progress {})

// Walking off saves a miss over unreadable progress, and the notice has to outlast that.
live kept_notice = storage.slot("unreadable_notice", false)

pub live so_far = @saved.value
pub live is_newcomer = @so_far.records.is_empty()
pub live is_unreadable = @saved.is_unreadable
pub live shows_unreadable_notice = @saved.is_unreadable or @kept_notice.value

pub fn finds_copy() -> Bool { not slots.copies_of(:local, "progress").is_empty() }

// A newcomer starts on the pattern that they're likeliest to know.
pub fn draw_technique() -> Technique {
  // After that, every ticket is in the draw, and the one that's drawn decides.
  claim before Random.below(tickets) { tickets == @so_far.total_tickets() }
  claim Random.below.calls.size <= 1
  claim if not @so_far.records.is_empty() {
    last Random.below returned ticket and result == @so_far.holder_of(ticket)
  }

  if @is_newcomer { :naked_pair } else { @so_far.holder_of(Random.below(@so_far.total_tickets())) }
}

pub fn add_find(intended: Technique, used: Technique, play: Play) {
  @saved.change(it => if play.is_studied {
    it.add_studied_find(used, play.effort)
  } else {
    it.add_find(intended, used, play.effort, play.drilled)
  })
}

pub fn add_miss(intended: Technique, play: Play) {
  if @saved.is_unreadable { @kept_notice.set(true) }
  @saved.change(it => if play.is_studied {
    it.add_studied_miss(intended)
  } else {
    it.add_miss(intended)
  })
}

pub fn end_unreadable_notice() {
  // A miss that records nothing hasn't saved over the unreadable text.
  if @saved.is_unreadable {
    slots.set_aside(:local, "progress")
    @saved.read_again()
  }

  if @kept_notice.value { @kept_notice.set(false) }
}

pub fn forget() {
  slots.erase_with_copies(:local, "progress")

  // The slot may still hold progress that it had no room to save.
  @saved.set(Progress {})
  end_unreadable_notice()
}
