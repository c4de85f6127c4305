import widgets/tabs
import widgets/tooltips
import ./commands
import ./saved_progress
import ./rules/entry
import ./rules/judge
import ./rules/position { Position }
import ./screens { Screen }
import ./session
import ./typing
import ./views/entry_box { EntryBox }
import ./views/forgetting
import ./views/guide { Guide }
import ./views/practice { Practice }
import ./views/question
import ./visits { Channels, Visits }

with Visits = Channels {}

// Whatever handlers are added, only these change the player's progress.
claim never uses saved_progress.add_find except [session.finish]
claim never uses saved_progress.add_miss except [session.finish, session.walk_off]
claim never uses saved_progress.forget except [forgetting.forget_all]
claim never uses session.start_afresh except [forgetting.forget_all]
claim never uses forgetting.forget_all except [forgetting.offer_to_forget]

// An answer is only judged by a check, which only its button and its shortcut can ask for.
claim never uses judge.judge except [session.check]
claim never uses session.check except [question.CheckButton, commands.hear]

// Nothing but Keep going applies an argument to a puzzle.
claim never uses Position.after_erasing except [session.keep_going]

// Marks only go without an argument as a puzzle is entered.
claim never uses Position.without except [entry.read_entry]

// However the entry box is closed, its texts have been kept.
claim before screens.close_entry() { typing.keep called }

view Page() {
  // With nothing drawn, nothing can be played, and the clock can't save over later play.
  if visits.is_outdated { return }
  <div
    class="desk"
    on.keydown={if screens.screen == :practice and not screens.is_entering { commands.hear(event) }}
  >
    <header>
      <img src="/icon.svg" alt="" width="32" height="32"/>
      <h1>"One Good Pencil Mark"</h1>
      if screens.screen == :practice {
        <button class="small enter" on.click={screens.open_entry()}>"Enter a puzzle"</button>
      }
      <tabs.Tabs
        id="screens"
        aria-label="Screens"
        items={Screen.all}
        selected={screens.screen}
        on.select={screens.open(value)}
      >
        view label(item) { {item.title} }
      </tabs.Tabs>
    </header>
    <main>
      <tabs.Panel id="screens">
        match screens.screen {
          :practice => <Practice/>
          :patterns => <Guide/>
        }
      </tabs.Panel>
    </main>
    if screens.is_entering { <EntryBox/> }
    <tooltips.Tooltips/>
  </div>
}
