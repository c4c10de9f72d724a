// A supervisor for the practice warehouse, who does each chore just when the plan says.
import ../rules/chores { Chore }
import ../rules/diagnosis { Diagnosis }
import ../rules/handover { Handover }
import ../rules/parts { Run }
import ../rules/planner
import ../rules/rota { Now }
import ../rules/units { Minute }
import ../rules/warehouse { Warehouse }
import ./truth

// Returns the runs that end on the way. The chores that are due at `until` are done too.
pub fn work(edit site: Warehouse, from: Minute, until: Minute) -> ignorable List<Run> {
  var now = from, diagnosis = Diagnosis(site.runs, site.areas), ended = List<Run>()
  loop {
    schedule = planner.schedule(site, diagnosis, Now { minute: now })
    chore = chores.upcoming(site, schedule, now).first() else return ended
    if chore.at > until { return ended }
    if chore.at > now {
      now = chore.at
      continue
    }

    done = as_handover(site, chore)
    after = done.applied_to(site)
    returned = done.runs_added(site, after)
    site = after
    ended.extend(returned)
    if not returned.is_empty() { diagnosis = Diagnosis(site.runs, site.areas) }
  }
}

fn as_handover(site: Warehouse, chore: Chore) -> Handover {
  outgoing = handover.displaced(site, chore.battery, chore.to)
  Handover {
    battery: chore.battery,
    to: chore.to,
    reading: truth.read_gauge(site, chore.battery, chore.at),
    outgoing: outgoing.map(id => truth.read_gauge(site, id, chore.at)),
  }
}
