// The frame that the plan's charts share: rows of bars along one stretch of time.
import ../desk
import ../rules/units { Minute, hour }
import ./words

pub data Span { from: Minute, until: Minute }

// How far along the span a time is, in percent. Times outside it are at its ends.
pub fn Span.position(self, minute: Minute) -> F64 {
  F64(minute.clamp(@from, @until) - @from) * 100.0 / F64(@until - @from)
}

pub view Timeline(span: Span, label: Str, children: view()) {
  live step = if span.until - span.from > 12 * hour { 2 * hour } else { hour }

  <div
    class="timeline"
    role="group"
    aria-label={label}
    style.--steps={F64(span.until - span.from) / F64(@step)}
  >
    <div class="axis" aria-hidden="true">
      for minute in span.from..=span.until by @step {
        <span style.left="{span.position(minute)}%">{words.clock(minute)}</span>
      }
    </div>
    children()
  </div>
}

pub view Row(span: Span, title: Str, detail: Str = "", outcome: view(), children: view()) {
  <div class="line">
    <div class="title"><b>{title}</b><small>{detail}</small></div>
    <div class="track">
      if span.from < desk.now.minute {
        <div class="past" style.width="{span.position(desk.now.minute)}%"></div>
      }
      children()
    </div>
    <div class="outcome">outcome()</div>
  </div>
}

pub type Tone = first | relief | charging | gap

// The charges are those at `from` and `until`. The shaded part shows the `levels`, which are the
// charges at the ends of what's drawn, since the span may cut the bar short.
pub view Bar(
  span: Span,
  from: Minute,
  until: Minute,
  label: Str,
  tone: Tone,
  charges: (Int, Int) = (0, 0),
  levels: (Int, Int) = (0, 0),
) {
  live text = tip(label, from, until, tone, charges)

  if max(from, span.from) < min(until, span.until) {
    <div
      class="bar bar-{tone.name}"
      style.left="{span.position(from)}%"
      style.width="{span.position(until) - span.position(from)}%"
      role="img"
      tabindex="0"
      aria-label={@text}
      data-tip={@text}
    >
      <svg viewBox="0 0 100 100" preserveAspectRatio="none" aria-hidden="true">
        <polygon points="0,100 0,{100 - levels.0} 100,{100 - levels.1} 100,100"/>
      </svg>
      <span>{label}</span>
    </div>
  }
}

fn tip(label: Str, from: Minute, until: Minute, tone: Tone, charges: (Int, Int)) -> Text {
  times = "{label}, {words.when(from)} to {words.when(until)}"
  if tone == :gap { times } else { "{times}, from {charges.0}% to about {charges.1}%" }
}
