// Gathers the runs to learn from, and has each old one judged by the runs of its own time.
//
// Equipment and work both change. Taken as it is, an idle battery's old run would vouch for a
// scanner that has gone hungry since, or be charged with the drain of one that has been repaired.
import ./evidence { Clue, Share }
import ./fit { Fit }
import ./opinion { Opinion }
import ./parts { Area, Part, Run }
import ./tempering

// An old run is compared with this many of the nearest ones, or with none if there are too few.
const most_peers = 5
const fewest_peers = 3

// The peers before a run and after it show a change if they differ by this much.
const least_change = F64(1.2).ln()

// A run that's no longer taken as it is, by its position, and the parts that still go by it.
data OldRun { at: Size, parts: List<Part> }

// The newest run is first.
pub fn gather(history: [Run], areas: [Area]) -> List<Clue> {
  claim every clue in result { history.has(clue.run) and evidence.is_measurable(clue.run) }

  runs = history.filter(evidence.is_measurable)
  (recent, old_ones) = sort_out(runs)
  judged = judge_all(runs, areas, old_ones)
  var clues = List<Clue>()
  for at, run in reverse runs {
    shares = judged.get(at) else []
    if recent.has(at) or not shares.is_empty() { clues.push(Clue { run, shares }) }
  }

  clues
}

// Returns the runs that are taken as they are, and the old ones that are still wanted, newest
// first. An idle part goes by the runs that were recent when it was last in use, so what they
// showed stands. For a scanner or an area, that includes those that no longer count for their
// batteries.
fn sort_out(runs: [Run]) -> (Set<Size>, List<OldRun>) {
  span = evidence.runs_in(evidence.recent_rounds, runs)
  since = runs.size - evidence.runs_in(evidence.idle_rounds, runs)
  idle = evidence.idle_parts(runs, since)
  latest = Set.of(evidence.latest_of_each(runs, 0))
  var recent = Set<Size>(), old_ones = List<OldRun>()
  for at, run in reverse runs {
    is_left_behind = at < since and run.parts().any(part => idle.has(part))
    if at >= runs.size - span and latest.has(at) and not is_left_behind {
      recent.add(at)
      continue
    }

    parts = run.parts().filter(part => {
      is_kept = idle.get(part) is some(last_used) and at >= last_used - span
      is_kept and (part is not :battery(_) or latest.has(at))
    })

    if not parts.is_empty() { old_ones.push(OldRun { at, parts }) }
  }

  (recent, old_ones)
}

// The old runs are taken a span at a time, newest first.
fn judge_all(runs: [Run], areas: [Area], old_ones: [OldRun]) -> Map<Size, List<Share>> {
  var judged = Map<Size, List<Share>>(), pending = old_ones
  while pending.first() is some(newest) {
    span = evidence.runs_in(evidence.recent_rounds, runs[..=newest.at])
    batch = pending[..pending.count(it => it.at > newest.at - span)]

    // It's what the page knew a few rounds later, when any question had had time to be settled.
    known = runs[..min(runs.size, newest.at + 1 + span / 3)]
    counted = Set.of(evidence.latest_of_each(known, newest.at + 1 - span) + batch.map(it => it.at))
    clues = counted.keys().sorted().reversed().map(at => Clue { run: runs[at] })
    fit = Fit(clues, areas, evidence.familiar_areas(known))
    (usual, effects) = fit.best()
    then = Past { runs: known, span, usual, effects, opinion: Opinion(fit) }
    for it in batch { judged[it.at] = then.shares(it) }
    pending = pending[batch.size..]
  }

  judged
}

// What a fit made of the runs of some time. `effects` has the logarithm of each part's factor,
// and `usual` that of the usual drain.
type Past { runs: [Run], span: Size, usual: F64, effects: Map<Part, F64>, opinion: Opinion }

// The parts that were in doubt answer for the run together, so that later runs can still settle it.
// But a battery that has peers is judged by those, and one that has left the run behind can't be.
fn Past.shares(self, old_run: OldRun) -> List<Share> {
  OldRun { at, parts: wanted } = old_run
  run = @runs[at]
  (battery, scanner) = (Part.battery(run.setup.battery), run.scanner_part())
  in_doubt =
    run.parts().filter(part => @opinion.doubted.has(part) and not @opinion.convicted.has(part))
  var groups = wanted.filter(part => not in_doubt.has(part)).map(part => List.filled(1, part))
  if not in_doubt.has(battery) {
    if in_doubt.any(part => wanted.has(part)) { groups.push(in_doubt) }
  } else if wanted.has(battery) {
    groups.push(if @drift(at, [battery], scanner) is none { in_doubt } else { [battery] })
  }

  groups.sorted_by(group => group[0].equipment().rank()).map(group => @share(at, group))
}

// The peers are runs in the same scanner if there are enough, and otherwise in the same area.
fn Past.share(self, at: Size, judged: [Part]) -> Share {
  rest = @runs[at].parts().filter(part => not judged.has(part))
  drifts = rest.filter(part => part is not :battery(_)).filter_map(part => @drift(at, judged, part))
  Share { parts: copy judged, backdrop: @drain(rest) + (drifts.first() else 0.0) }
}

fn Past.drain(self, parts: [Part]) -> F64 { @usual + parts.map(part => @effects[part]).sum() }

// How much more than the fit says a scanner or an area drained just around this run, as it would
// if a fault had only lately begun. If it changed just then, the run gets the benefit of the doubt.
fn Past.drift(self, at: Size, judged: [Part], shared: Part) -> F64? {
  sides = [-1, 1].filter_map(step => @misfit_of_peers(at, step, judged, shared))
  [earlier, later] = sides else return sides.first()
  if (later - earlier).abs() < least_change { return (earlier + later) / 2.0 }
  own = evidence.drain_of(@runs[at]).ln()
    - @drain(@runs[at].parts().filter(it => not judged.has(it)))
  if (own - earlier).abs() <= (own - later).abs() { earlier } else { later }
}

// The peers are the nearest runs on one side, by sound batteries and with none of the judged parts.
fn Past.misfit_of_peers(self, at: Size, step: Int, judged: [Part], shared: Part) -> F64? {
  var misfits = List<F64>()
  for distance in 1..=@span {
    run = @runs.get(at + step * distance) else break
    if not run.counts_for(shared) or judged.any(part => run.counts_for(part)) { continue }
    is_known = run.parts().all(part => @effects.has(part))
    if not is_known or @opinion.doubted.has(:battery(run.setup.battery)) { continue }
    misfits.push(evidence.drain_of(run).ln() - @drain(run.parts()))
    if misfits.size == most_peers { break }
  }

  if misfits.size < fewest_peers { none } else { tempering.median_of(misfits) }
}
