// Small pieces that several screens show.
import ../desk
import ../rules/parts { Part }
import ../rules/units { Percent }
import ./words

// A part with no fault has no badge, unless `always` asks for one.
pub view VerdictBadge(part: Part, always: Bool = false) {
  live verdict = desk.diagnosis.verdict(part)

  if always or @verdict != :sound {
    <span class="badge" class.danger={@verdict == :blamed} class.warning={@verdict == :unsure}>
      {words.verdict_label(@verdict, part)}
    </span>
  }
}

// It's drawn only while the part's latest run is fast.
pub view FastRunNote(part: Part) {
  if desk.diagnosis.precautions.get(part) is some(taken) {
    <p class="fast-run warning">{words.precaution(taken)}</p>
  }
}

pub view Gauge(charge: Percent, is_estimate: Bool = false) {
  <span class="gauge" class.low={charge < 25} class.middling={25 <= charge < 60}>
    <span class="cell" aria-hidden="true"><span style.width="{charge}%"></span></span>
    <span class="number">
      if is_estimate { "≈{charge}%" } else { "{charge}%" }
    </span>
  </span>
}
