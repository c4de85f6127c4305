// Each technique's recent outcomes, and its chance of coming next.
import ../history
import ../rules/record { Outcome, remembered }
import ../rules/technique { Technique }

pub view Mix() {
  <section class="mix" aria-labelledby="mix-title">
    <header>
      <h2 id="mix-title">"Your mix"</h2>
      <p>"Patterns that you miss or find slowly come up more."</p>
    </header>
    <ul>
      for technique in Technique.all { <Share technique={technique}/> }
    </ul>
  </section>
}

view Share(technique: Technique) {
  live percent = history.so_far.percent(technique)
  live finds_to_join = history.so_far.finds_to_join(technique)

  <li class.waiting={@finds_to_join > 0}>
    <span class="name">{technique.title}</span>
    if @finds_to_join > 0 {
      <span class="chance joins">"joins after {@finds_to_join.with_noun("more find")}"</span>
    } else {
      <Dots outcomes={history.so_far.record(technique).recent}/>
      <span class="bar"><span style.width="{@percent}%"></span></span>
      <span class="chance">"{@percent}%"</span>
    }
  </li>
}

pub view Dots(outcomes: [Outcome]) {
  live labels = outcomes.map(outcome => outcome.label).join(", ")

  <span
    class="dots"
    role="img"
    aria-label={if outcomes.is_empty() { "Not tried yet" } else { @labels }}
  >
    for i, outcome in outcomes key i { <Dot outcome={outcome}/> }
    for i in outcomes.size..remembered { <span class="dot"></span> }
  </span>
}

pub view Dot(outcome: Outcome) {
  <span class="dot {outcome.name}" data-tip={outcome.label}></span>
}
