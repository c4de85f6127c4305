// The panel beside the grid once an exercise is over.
import ../session { Ending }

pub view Review(ending: Ending) {
  <h2>{ending.pattern.technique().title}</h2>
  <button class="primary" on.click={session.next()}>"Next position"</button>
}
