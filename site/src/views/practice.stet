import ../history
import ../session
import ./board { Board }
import ./mix { Mix }
import ./question { Question }
import ./review { Review }
import ./spotlight { SpotlightButtons }

pub view Practice() {
  <div class="practice">
    if history.shows_unreadable_notice {
      <p class="unreadable" role="status">
        "Your saved progress couldn't be read, so you're starting afresh."
      </p>
    }
    <div class="play">
      <Board/>
      if session.ending is none { <SpotlightButtons/> }
    </div>
    <div class="side">
      <section class="panel" aria-label="Your answer">
        if session.drilled is some(technique) {
          <div class="drill">
            <span>"Drilling: {technique.title}"</span>
            <button class="link" on.click={session.drill(none)}>"Back to the mix"</button>
          </div>
        }
        if session.ending is some(ending) { <Review ending={ending}/> } else { <Question/> }
      </section>
      <Mix/>
    </div>
  </div>
}
