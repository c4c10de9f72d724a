// A part's own page: its verdict, and the runs that it rests on.
import locale
import widgets/dialog
import ../desk
import ../rules/comparisons { Comparison }
import ../rules/evidence
import ../rules/parts { Part, ScannerId }
import ../rules/units { Stamp }
import ./attempt { attempt }
import ./handover_form
import ./marks { VerdictBadge }
import ./words

// The part that's shown, and the revision of the warehouse that it belongs to.
var opened: (Part, Int)? = none

pub view PartName(part: Part) {
  <button
    class="link part-name"
    aria-label="About {words.name(part)}"
    on.click={@opened = (part, desk.revision)}
  >
    {words.name(part)}
  </button>
}

pub view DetailsDialog() {
  if @opened is some((part, revision)) and revision == desk.revision {
    <dialog.Dialog class="details" aria-label={words.name(part)} on.close={@opened = none}>
      <div class="stack">
        <h2>{words.name(part)} " " <VerdictBadge part={part} always/></h2>
        <p class="finding">{finding(part)}</p>
        if last_repair(part) is some(at) {
          <p class="repaired muted">
            "Repaired on {words.date_of(at)}."
            if not desk.diagnosis.is_judged_as_it_was(part) {
              " It's judged only by its runs since."
            }
          </p>
        }
        <RunChart part={part}/>
        <div class="row">
          if part is :scanner(id) and not desk.site.is_retired(part) {
            <button on.click={record_repair(id)}>"Record a repair"</button>
          }
          if part is :battery(id) and desk.diagnosis.verdict(part) == :blamed {
            if desk.site.batteries[id].place is not (:suspect | :retired) {
              <button
                on.click={
                  @opened = none
                  handover_form.open(id, :suspect)
                }
              >
                "Move to Suspect"
              </button>
            }
          }
          <button class="end" autofocus on.click={@opened = none}>"Close"</button>
        </div>
      </div>
    </dialog.Dialog>
  }
}

fn last_repair(part: Part) -> Stamp? {
  if part is :scanner(id) { desk.site.scanners[id].repairs.last() } else { none }
}

fn record_repair(scanner: ScannerId) {
  now = desk.now.minute
  attempt(site => site.record_repair(scanner, now))
}

fn finding(part: Part) -> Text {
  runs = desk.diagnosis.runs_of(part).size.with_noun("run", "runs")
  twins = desk.diagnosis.twins(part).map(words.name)
  is_twin_repaired = desk.diagnosis.twins(part).any(twin => twin is :former(_, _))
  match desk.diagnosis.verdict(part) {
    :untested if last_repair(part) is not none => "It has no runs to learn from since its repair."
    :untested => "It has no runs that are long enough to learn from."
    :sound if desk.diagnosis.is_judged_as_it_was(part) =>
      "It has never been apart from {locale.list(twins)}, so they share one verdict."
    :sound => "In {runs}, there's no sign that it adds much to the drain."
    :unsure if twins.is_empty() => "It may add to the drain, but {runs} can't settle that."
    :unsure if is_twin_repaired => "It has never been apart from {locale.list(twins)}, so its runs can't say which added the drain."
    :unsure => "It has never been apart from {locale.list(twins)}, so they share one verdict."
    :blamed => {
      extra = words.extra_percent(desk.diagnosis.model.factor(part)?.middle() else 1.0)
      "It adds about {extra}% to the drain. Nothing else that it was used with accounts for its {runs}."
    }
  }
}

view RunChart(part: Part) {
  live all = comparisons.without(desk.diagnosis, part)
  live latest = copy @all[..min(@all.size, evidence.runs_per_battery)]
  live scale = 1.05 * (@latest.map(it => max(it.actual, it.otherwise)).max() else 1.0)
  live replaced = locale.list(([part] + desk.diagnosis.twins(part)).map(words.name))

  if not @latest.is_empty() {
    <p class="key muted">
      <span><i class="actual"></i>"Drain in its latest runs"</span>
      <span><i class="otherwise"></i>"Expected without {@replaced}"</span>
    </p>
    <ul>
      for i, compared in @latest key i {
        <RunLine part={part} compared={compared} scale={@scale}/>
      }
    </ul>
  }
}

view RunLine(part: Part, compared: Comparison, scale: F64) {
  live actual = compared.actual * 100.0 / scale
  live otherwise = compared.otherwise * 100.0 / scale
  live partners = compared.run.parts().filter(other => other != part).map(words.name)

  <li>
    <span>{@partners.join(" · ")}</span>
    <span class="line" aria-hidden="true">
      <i
        class="between"
        style.left="{min(@actual, @otherwise)}%"
        style.width="{(@actual - @otherwise).abs()}%"
      ></i>
      <i class="otherwise" style.left="{@otherwise}%"></i>
      <i class="actual" style.left="{@actual}%"></i>
    </span>
    <span class="number">
      <b>{compared.actual.to_fixed(1)}</b>
      <span class="muted">" vs {compared.otherwise.to_fixed(1)}%/h"</span>
    </span>
  </li>
}
