import ../session
import ./board { Board }
import ./mix { Mix }
import ./question { Question }
import ./review { Review }
import ./spotlight { SpotlightButtons }

pub view Practice() {
  <div class="practice">
    <div>
      <Board/>
      <SpotlightButtons/>
    </div>
    <div class="side">
      <section class="panel" aria-label="Your answer">
        if session.ending is some(ending) { <Review ending={ending}/> } else { <Question/> }
      </section>
      <Mix/>
    </div>
  </div>
}
