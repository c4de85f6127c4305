// The panel beside the grid once an exercise is over.
import ../session { Ending }
import ../words/explanation { conclusion, explain }

pub view Review(ending: Ending) {
  live grid = session.current.grid

  <h2>{ending.pattern.technique().title}</h2>
  <p class="explanation">{explain(ending.pattern, @grid)}</p>
  <p class="conclusion">{conclusion(ending.pattern, @grid, ending.mark)}</p>
  <button class="primary" on.click={session.next()}>"Next position"</button>
}
