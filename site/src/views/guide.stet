// The nine patterns, each with a worked example and the player's record at it.
import ../saved_progress
import ../rules/bank { example_of }
import ../rules/record { Record }
import ../rules/step { intended_step }
import ../rules/technique { Technique }
import ../screens
import ../session
import ../words/explanation { conclusion, explain }
import ../words/lessons { what_to_look_for, what_to_tap }
import ../words/phrases { clock_time }
import ./argument { Argument }
import ./mix { Dots }
import ./reference { Reference }

pub view Guide() {
  <div class="introduction">
    <h2>"Nine reasons to erase a mark"</h2>
    <p>
      "In every position, the easy digits have all been written in, and the way forward is to rule "
      "a candidate out. Any of these patterns is accepted wherever it works. They run from the "
      "easiest to the hardest, and r4c7 means row 4, column 7. The boxes are numbered from 1 to 9 "
      "in reading order, so box 1 is at the top left, box 3 at the top right and box 5 in the middle."
    </p>
  </div>
  <div class="lessons">
    for technique in Technique.all { <Lesson technique={technique}/> }
  </div>
  <Reference/>
}

view Lesson(technique: Technique) {
  live example = example_of(technique)
  live (pattern, mark) = (@example.intended, intended_step(@example).mark)
  live so_far = saved_progress.so_far.record(technique)

  <article class="lesson" id="lesson-{technique.name}">
    <h3>{technique.title}</h3>
    <p>{what_to_look_for(technique)} " " <em>{what_to_tap(technique)}</em></p>
    <figure>
      <Argument exercise={@example} pattern={@pattern} erased={@mark}/>
      <figcaption>
        "{explain(@pattern, @example.grid)} {conclusion(@pattern, @example.grid, @mark)}"
      </figcaption>
    </figure>
    <footer>
      <Dots record={@so_far}/>
      <span class="tally">{tally(@so_far)}</span>
      <button
        aria-label="Drill {technique.title}"
        on.click={
          session.drill(technique)
          screens.open(:practice)
        }
      >
        "Drill"
      </button>
    </footer>
  </article>
}

fn tally(so_far: Record) -> Text {
  if so_far.finds == 0 { return "Not found yet" }
  finds = Int(so_far.finds).with_noun("find")
  best = so_far.best_seconds else return finds
  "{finds}, best {clock_time(best)}"
}
