// What the history says: the open questions, and how much each part adds to the drain.
import ../desk
import ../rules/model { Spread }
import ../rules/parts { Part }
import ./details { PartName }
import ./heat_map { HeatMap }
import ./marks { VerdictBadge }
import ./questions { QuestionCard }
import ./words

// A bar that fills its track stands for this much extra drain, as a share of the usual.
const full_bar = 1.0

pub view DiagnosisScreen() {
  live parts = desk.site.parts().filter(part => not desk.site.is_retired(part))

  <div class="screen">
    if desk.diagnosis.model.clues.is_empty() {
      <p class="empty">
        "There's nothing to compare yet. Each battery that comes back from a scanner adds a run."
      </p>
    } else {
      if not desk.questions.is_empty() {
        <div class="side-by-side">
          for question in desk.questions key question.suspects[0].rank() {
            <QuestionCard question={question}/>
          }
        </div>
      }
      <HeatMap/>
      <div class="side-by-side">
        <Ranking title="Batteries" parts={@parts.filter(part => part is :battery(_))}/>
        <div class="stack">
          <Ranking title="Scanners" parts={@parts.filter(part => part is :scanner(_))}/>
          <Ranking title="Work areas" parts={@parts.filter(part => part is :area(_))}/>
        </div>
      </div>
    }
  </div>
}

view Ranking(title: Str, parts: List<Part>) {
  <section class="panel" aria-label={title}>
    <header>
      <h2>{title}</h2>
      <p>"Extra drain, all else being equal"</p>
    </header>
    <ul>
      for part in parts.sorted_by(concern) key part.rank() { <Entry part={part}/> }
    </ul>
  </section>
}

// The worst faults come first, and then the doubts. The rest stay in their own order.
fn concern(part: Part) -> (Int, Int) {
  match desk.diagnosis.verdict(part) {
    :blamed => (0, -words.extra_percent(desk.diagnosis.model.factor(part)?.middle() else 1.0))
    :unsure => (1, 0)
    :sound => (2, 0)
    :untested => (3, 0)
  }
}

view Entry(part: Part) {
  live verdict = desk.diagnosis.verdict(part)
  live factor = desk.diagnosis.model.factor(part)

  <li class="entry-{@verdict.name}">
    <b><PartName part={part}/></b>
    <span class="track" aria-hidden="true">
      if @factor is some(spread) {
        <span style.width="{bar_width(spread, @verdict == :unsure)}%"></span>
      }
    </span>
    // A figure for a part that's in doubt would be a way of blaming it.
    <span class="figure number">
      if @verdict != :unsure and @factor is some(spread) {
        {words.extra(spread.middle())}
      } else {
        "?"
      }
    </span>
    <span><VerdictBadge part={part} always/></span>
  </li>
}

// A doubt is drawn as a hatched bar across the whole track.
fn bar_width(factor: Spread, is_unsure: Bool) -> F64 {
  if is_unsure { 100.0 } else { ((factor.middle() - 1.0) / full_bar).clamp(0.0, 1.0) * 100.0 }
}
