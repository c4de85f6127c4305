// The panel beside the grid once an exercise, or a whole puzzle, is over.
import icons { Icon }
import ../commands
import ../rules/exercise { Exercise }
import ../rules/play { Ending }
import ../rules/step { Step, ways_forward }
import ../session
import ../words/explanation { conclusion, explain }
import ../words/feedback { digits_written, praise }
import ./sight { Reveal }

pub view Review(exercise: Exercise, ending: Ending) {
  live grid = exercise.grid
  live ways = ways_forward(exercise, ending.answer)
  live (pattern, mark) = (ending.shown.pattern, ending.shown.mark)

  <div id="account" class="account" role="status">
    <Verdict ending={ending}/>
    <h2>{@pattern.technique().title}</h2>
    <p class="explanation">{explain(@pattern, @grid)}</p>
    <p class="conclusion">{conclusion(@pattern, @grid, @mark)}</p>
    if ending.shown == ending.answer and @pattern.technique() != exercise.technique() {
      <p class="easier">"There was an easier way too: {exercise.technique().title}."</p>
    }
  </div>
  <div id="onward" class="onward">
    // Partway through a puzzle, Enter mustn't throw it away.
    <NextButton is_main={not session.play.is_studied}/>
    <button
      class.primary={session.play.is_studied}
      autofocus={session.play.is_studied}
      on.click={commands.keep_going()}
    >
      "Keep going"
    </button>
  </div>
  <Reveal id="onward" from="account" key={ending.shown}/>
  if @ways.size > 1 { <Ways ways={@ways} shown={ending.shown}/> }
}

pub view EndOfPuzzle(is_solved: Bool) {
  <div id="account" class="account" role="status">
    if is_solved {
      <h2>"Solved."</h2>
    } else {
      <p class="explanation">
        "None of the nine patterns applies here. This puzzle needs a harder one."
      </p>
    }
    <p class="singles">{digits_written(session.fresh_cells.size)}</p>
  </div>
  <div id="onward" class="onward"><NextButton is_main={true}/></div>
  <Reveal id="onward" from="account"/>
}

view NextButton(is_main: Bool) {
  <button id="next" class.primary={is_main} autofocus={is_main} on.click={commands.next()}>
    "Next position"
  </button>
}

view Verdict(ending: Ending) {
  if ending.shown != ending.answer {
    <p class="verdict">"Another way forward"</p>
  } else if ending.was_found {
    <p class="verdict found">
      <Icon name={icons.circle_check}/>
      {praise(ending.answer.pattern.technique(), session.play.effort)}
    </p>
  } else {
    <p class="verdict"><Icon name={icons.eye}/>"Here's the easiest way"</p>
  }
}

view Ways(ways: [Step], shown: Step) {
  <div class="ways" role="group" aria-label="Ways forward">
    <p>"All of these work here, from the easiest:"</p>
    for way in ways key way {
      <button class="small" aria-pressed={way == shown} on.click={session.look_at(way)}>
        {way.pattern.technique().title}
      </button>
    }
  </div>
}
