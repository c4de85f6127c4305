import widgets/tooltips
import ./commands
import ./session
import ./views/board { Board }
import ./views/mix { Mix }
import ./views/question { Question }
import ./views/review { Review }
import ./views/spotlight { SpotlightButtons }

view Page() {
  <div class="desk" on.keydown={commands.hear(event)}>
    <header>
      <img src="/icon.svg" alt="" width="32" height="32"/>
      <h1>"One Good Pencil Mark"</h1>
    </header>
    <main class="practice">
      <div>
        <Board/>
        <SpotlightButtons/>
      </div>
      <div class="side">
        <section class="panel" aria-label="Your answer">
          if session.ending is some(ending) { <Review ending={ending}/> } else { <Question/> }
        </section>
        <Mix/>
      </div>
    </main>
    <tooltips.Tooltips/>
  </div>
}
