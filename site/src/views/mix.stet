// Each technique's recent outcomes, and its chance of coming next.
import ../saved_progress
import ../rules/record { Outcome, Record, remembered }
import ../rules/technique { Technique }

pub view Mix() {
  <section class="mix" aria-labelledby="mix-title">
    <header>
      <h2 id="mix-title">"Your mix"</h2>
      <p>"Patterns that you miss or find slowly come up more."</p>
    </header>
    <ul>
      for technique in Technique.all { <Share technique={technique}/> }
    </ul>
  </section>
}

view Share(technique: Technique) {
  live percent = saved_progress.so_far.percent(technique)
  live finds_to_join = saved_progress.so_far.finds_to_join(technique)

  <li class.waiting={@finds_to_join > 0}>
    <span class="name">{technique.title}</span>
    if @finds_to_join > 0 {
      <span class="chance joins">"joins after {@finds_to_join.with_noun("more find")}"</span>
    } else {
      <Dots record={saved_progress.so_far.record(technique)}/>
      <span class="bar"><span style.width="{@percent}%"></span></span>
      <span class="chance">"{@percent}%"</span>
    }
  </li>
}

pub view Dots(record: Record) {
  <span class="dots" role="img" aria-label={label_of(record)}>
    for i, outcome in record.recent key i { <Dot outcome={outcome}/> }
    for i in record.recent.size..remembered { <span class="dot"></span> }
  </span>
}

fn label_of(record: Record) -> Text {
  if not record.is_tried() { return "Not tried yet" }
  if record.recent.is_empty() { return "Only found in a drill or a puzzle" }
  record.recent.map(outcome => outcome.label).join(", ")
}

pub view Dot(outcome: Outcome) {
  <span class="dot {outcome.name}" data-tip={outcome.label}></span>
}
