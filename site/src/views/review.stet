// The panel beside the grid once an exercise is over.
import icons { Icon }
import ../commands
import ../rules/step { Step, ways_forward }
import ../session { Ending }
import ../words/explanation { conclusion, explain }
import ../words/feedback { praise }

pub view Review(ending: Ending) {
  live grid = session.current.grid
  live ways = ways_forward(session.current, ending.answer)
  live (pattern, mark) = (ending.shown.pattern, ending.shown.mark)

  <div class="account" role="status">
    <Verdict ending={ending}/>
    <h2>{@pattern.technique().title}</h2>
    <p class="explanation">{explain(@pattern, @grid)}</p>
    <p class="conclusion">{conclusion(@pattern, @grid, @mark)}</p>
    if ending.shown == ending.answer and @pattern.technique() != session.current.technique() {
      <p class="easier">"There was an easier way too: {session.current.technique().title}."</p>
    }
  </div>
  <button class="primary" autofocus on.click={commands.next()}>"Next position"</button>
  if @ways.size > 1 { <Ways ways={@ways} shown={ending.shown}/> }
}

view Verdict(ending: Ending) {
  if ending.shown != ending.answer {
    <p class="verdict">"Another way forward"</p>
  } else if ending.was_found {
    <p class="verdict found">
      <Icon name={icons.circle_check}/>{praise(ending.answer.pattern.technique(), session.effort)}
    </p>
  } else {
    <p class="verdict"><Icon name={icons.eye}/>"Here's the easiest way"</p>
  }
}

view Ways(ways: [Step], shown: Step) {
  <div class="ways" role="group" aria-label="Ways forward">
    <p>"All of these work here, from the easiest:"</p>
    for way in ways key way {
      <button class="small" aria-pressed={way == shown} on.click={session.look_at(way)}>
        {way.pattern.technique().title}
      </button>
    }
  </div>
}
