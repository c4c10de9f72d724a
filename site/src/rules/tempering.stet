// Keeps a wild run from spoiling what's learned about everything else.
//
// A run that's far from what the other runs say of its setup is learned from as if it were only at
// the edge of the usual scatter. Runs that agree move that edge for one another, so a fault that
// keeps showing is learned in full.
import ./belief { Belief, Bell, Measurement }
import ./explanations { usual_term }

// The edge is this many standard deviations out.
const usual_reach = 3.0

// It's further when the work is uneven, but only this far, or wild runs would excuse one another.
const widest_reach = 6.25

// Half of all runs are within this many standard deviations.
const usual_misfit = 0.6745

// A run with a tight leeway moves the drain of other equipment in its area by about this at most.
const most_spillover = F64(1.03).ln()

// A guess at the scatter is worth this many runs, and the history corrects it.
const guess_weight = 8.0

// Runs that agree move one another in every round, and this is enough for any likely drain.
const most_rounds = 40

// A tight leeway has the term of the run's area.
pub type Leeway = tight(area: Size) | usual | unlimited

// What a clue measured. An old one's terms leave out the usual drain, and its leeway isn't tight.
pub data Sample { measured: Measurement, is_old: Bool, leeway: Leeway }

// `scale` is how many times noisier the samples are than their variances say.
pub data Tempered { samples: List<Sample>, scale: F64 }

// The priors should leave every part free to differ.
pub fn temper(priors: [Bell], raw: [Sample]) -> Tempered {
  if raw.is_empty() { return Tempered { samples: [], scale: 1.0 } }

  // Each starts at the median and has to be vouched for, so a wild one drags no others along.
  median = median_of(recent(raw).map(it => it.sum.mean))
  var samples = copy raw
  for edit sample in samples {
    if sample.leeway is not :unlimited {
      sample.measured.sum.mean = if sample.is_old { 0.0 } else { median }
    }
  }

  var tempering = Tempering {
    priors,
    raw,
    median,
    fit: Belief(priors, samples.map(it => it.measured)),
    samples,
  }

  tempering.settle(usual_reach)

  // This is judged just once. A wider edge lets wild runs make the work look more uneven still.
  deviations = min(usual_reach * unevenness(tempering.samples, tempering.fit), widest_reach)
  if deviations > usual_reach { tempering.settle(deviations) }
  Tempered { scale: noise_scale(tempering.samples, tempering.fit), samples: tempering.samples }
}

pub fn recent(samples: [Sample]) -> List<Measurement> {
  samples.filter_map(it => if it.is_old { none } else { it.measured })
}

type Tempering { priors: [Bell], raw: [Sample], median: F64, samples: List<Sample>, fit: Belief }

// Moves each measurement as near to its raw mean as the others allow, until none moves.
fn Tempering.settle(edit self, deviations: F64) {
  limits = @raw.map(it => match it.leeway {
    :tight(area) => most_spillover / spillover(it.measured, area, @fit)
    else => F64.infinity()
  })

  for _ in 0..most_rounds {
    var moved = 0.0
    for i, edit sample in @samples {
      if sample.leeway is :unlimited { continue }
      edit measured = sample.measured
      (low, high) = expected_range(measured, @fit, @priors)
      reach = deviations * measured.sum.variance.sqrt()

      // A limit can be narrower than the scatter, so it only ever moves a run toward the median.
      mean = @raw[i].measured.sum.mean
        .clamp(low - reach, high + reach)
        .clamp(min(@median, low - limits[i]), max(@median, high + limits[i]))
      moved = max(moved, (mean - measured.sum.mean).abs())
      if mean != measured.sum.mean { @fit.remeasure(edit measured, mean) }
    }

    if moved < 0.001 { return }
  }
}

// How far other equipment's drain in the same area can move when this measurement moves by 1.
fn spillover(measured: Measurement, area: Size, fit: Belief) -> F64 {
  sways = fit.sways(measured)
  in_area = sways[usual_term] + sways[area]
  var most = in_area.abs()
  for term, sway in sways {
    if not measured.terms.has(term) { most = max(most, (in_area + sway).abs()) }
  }

  most
}

// What the other measurements say of this one. It's a range because the fit shares the drain of
// two or three twins out evenly, and the run that splits one off may show all of it or none.
fn expected_range(measured: Measurement, fit: Belief, priors: [Bell]) -> (F64, F64) {
  var unsplit = 0.0
  for term in measured.terms {
    if term == usual_term { continue }
    share = (fit.mean_without(measured, [term]) - priors[term].mean).abs()
    unsplit += 2.0 * share * fit.sway(measured, [term]).powi(2)
  }

  expected = fit.mean_without(measured, measured.terms)
  (expected - unsplit, expected + unsplit)
}

// How many times the guessed scatter the work shows. It goes by the median, so wild runs have no
// say.
fn unevenness(samples: [Sample], fit: Belief) -> F64 {
  misfits = recent(samples).map(it => {
    fitted = fit.sum(it.terms)
    (it.sum.mean - fitted.mean).abs() / (it.sum.variance - fitted.variance).sqrt()
  })

  median_of(misfits) / usual_misfit
}

pub fn median_of(take values: List<F64>) -> F64 {
  var sorted = values
  sorted.sort_with((a, b) => a < b)
  sorted[sorted.size / 2]
}

// It's judged by what the fit can't account for.
fn noise_scale(samples: [Sample], fit: Belief) -> F64 {
  var misfit = guess_weight, freedom = guess_weight
  for measured in recent(samples) {
    fitted = fit.sum(measured.terms)
    misfit += (measured.sum.mean - fitted.mean).powi(2) / measured.sum.variance
    freedom += 1.0 - fitted.variance / measured.sum.variance
  }

  misfit / freedom
}
