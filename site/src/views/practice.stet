import ../saved_progress
import ../session
import ./board { Board }
import ./mix { Mix }
import ./question { Question }
import ./review { EndOfPuzzle, Review }
import ./spotlight { SpotlightButtons }

pub view Practice() {
  <div class="practice">
    if saved_progress.shows_unreadable_notice {
      <p class="unreadable" role="status">
        "Your saved progress couldn't be read, so you're starting afresh."
      </p>
    }
    <div class="play">
      <Board/>
      if session.question is not none { <SpotlightButtons/> }
    </div>
    <div class="side">
      <section class="panel" aria-label="Your answer">
        if session.play.drilled is some(technique) {
          <div class="drill">
            <span>"Drilling: {technique.title}"</span>
            <button class="link" on.click={session.drill(none)}>"Back to the mix"</button>
          </div>
        }
        if session.stage is :exercise(exercise) {
          if session.play.ending is some(ending) {
            <Review exercise={exercise} ending={ending}/>
          } else {
            <Question exercise={exercise}/>
          }
        } else {
          <EndOfPuzzle is_solved={session.stage is :solved(_)}/>
        }
      </section>
      <Mix/>
    </div>
  </div>
}
