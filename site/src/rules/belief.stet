// Bayesian linear regression, for measurements that are each the sum of a few unknown terms.

// A normal distribution.
pub data Bell { mean: F64, variance: F64 }

pub fn Bell.plus(self, other: Bell) -> Bell {
  Bell { mean: @mean + other.mean, variance: @variance + other.variance }
}

// The logarithm of the area under the bell's curve when that's written as exp(ax - bx²), leaving
// out a constant that cancels wherever this is used.
fn Bell.log_area(self) -> F64 { (@variance.ln() + @mean * @mean / @variance) / 2.0 }

// What this belief would have been if the same measurements had met a different prior.
fn Bell.with_prior(self, from: Bell, to: Bell) -> Bell {
  variance = 1.0 / (1.0 / @variance - 1.0 / from.variance + 1.0 / to.variance)
  pull = @mean / @variance - from.mean / from.variance + to.mean / to.variance
  Bell { mean: pull * variance, variance }
}

pub data Measurement { terms: List<Size>, sum: Bell }

type Matrix = List<List<F64>>

// What a change of prior adds to the covariance of two terms is this weight times their slopes.
type Amendment { slopes: List<F64>, weight: F64 }

// What's believed about all of the terms together. The matrix is large, so copies share it, and
// each keeps its own amendments.
pub type Belief {
  means: List<F64>,
  variances: List<F64>,
  matrix: Frozen<Matrix>,
  amendments: List<Amendment> = [],
}

pub fn Belief.new(priors: [Bell], measurements: [Measurement]) -> Belief {
  var precision = List.filled(priors.size, List.filled(priors.size, 0.0))
  var pulls = priors.map(prior => prior.mean / prior.variance)
  for term, prior in priors { precision[term][term] = 1.0 / prior.variance }

  for measured in measurements {
    for term in measured.terms {
      pulls[term] += measured.sum.mean / measured.sum.variance
      for other in measured.terms { precision[term][other] += 1.0 / measured.sum.variance }
    }
  }

  matrix = inverse(precision)
  Belief {
    means: matrix.map(row => dot(row, pulls)),
    variances: List.filled_by(priors.size, term => matrix[term][term]),
    matrix: Frozen.of(matrix),
  }
}

pub fn Belief.term(self, term: Size) -> Bell {
  Bell { mean: @means[term], variance: @variances[term] }
}

fn Belief.covariance(self, a: Size, b: Size) -> F64 {
  var total = @matrix.value[a][b]
  for it in @amendments { total += it.weight * it.slopes[a] * it.slopes[b] }
  total
}

fn Belief.covariances(self, term: Size) -> List<F64> {
  var row = copy @matrix.value[term]
  for it in @amendments { add_scaled(edit row, it.slopes, it.weight * it.slopes[term]) }
  row
}

// Works the amendments into a matrix of its own, which makes it quicker to read and to copy.
pub fn Belief.consolidate(edit self) {
  if @amendments.is_empty() { return }
  @matrix = Frozen.of(List.filled_by(@means.size, term => @covariances(term)))
  @amendments.clear()
}

// A sum can be well known even if none of its terms is, as with two that are only seen together.
pub fn Belief.sum(self, terms: [Size]) -> Bell {
  var mean = 0.0, variance = 0.0
  for i, term in terms {
    mean += @means[term]
    variance += @variances[term]
    for earlier in 0..i { variance += 2.0 * @covariance(term, terms[earlier]) }
  }

  Bell { mean, variance }
}

// How far the sum of these terms moves when one of the fit's measurements moves by 1.
pub fn Belief.sway(self, measured: Measurement, terms: [Size]) -> F64 {
  var covariance = 0.0
  for term in terms {
    for other in measured.terms { covariance += @covariance(term, other) }
  }

  covariance / measured.sum.variance
}

// The same, for each term by itself.
pub fn Belief.sways(self, measured: Measurement) -> List<F64> {
  var sways = List.filled(@means.size, 0.0)
  for term in measured.terms {
    add_scaled(edit sways, @covariances(term), 1.0 / measured.sum.variance)
  }

  sways
}

// What the sum of these terms would be if one of the fit's measurements had been left out.
pub fn Belief.mean_without(self, measured: Measurement, terms: [Size]) -> F64 {
  fitted = @sum(measured.terms)
  surprise = (measured.sum.mean - fitted.mean) / (1.0 - fitted.variance / measured.sum.variance)
  @sum(terms).mean - @sway(measured, terms) * surprise
}

// Changes one of the fit's measurements, and gives the same belief as a new fit would.
pub fn Belief.remeasure(edit self, edit measured: Measurement, mean: F64) {
  add_scaled(edit @means, @sways(measured), mean - measured.sum.mean)
  measured.sum.mean = mean
}

// The logarithm of how much likelier the measurements are if this term has another prior.
pub fn Belief.support_for(self, term: Size, from: Bell, to: Bell) -> F64 {
  before = @term(term)
  before.with_prior(from, to).log_area() - before.log_area() - to.log_area() + from.log_area()
}

// Gives the same belief as a new fit with that prior would, in far less time.
pub fn Belief.change_prior(edit self, term: Size, from: Bell, to: Bell) {
  before = @term(term)
  after = before.with_prior(from, to)
  slopes = @covariances(term).map(covariance => covariance / before.variance)
  weight = after.variance - before.variance
  for i, slope in slopes {
    @means[i] += slope * (after.mean - before.mean)
    @variances[i] += weight * slope * slope
  }

  @amendments.push(Amendment { slopes, weight })
}

// Gauss-Jordan elimination in place. A precision matrix is positive definite, so its pivots are
// never zero. Taking the emptiest rows first leaves the most zeros to skip.
fn inverse(take matrix: Matrix) -> Matrix {
  var rows = matrix
  filled = rows.map(row => row.count(cell => cell != 0.0))
  for pivot in List.filled_by(rows.size, at => at).sorted_by(at => filled[at]) {
    scale = 1.0 / rows[pivot][pivot]
    rows[pivot][pivot] = 1.0
    pivot_row = rows[pivot].map(cell => cell * scale)
    for i in 0..rows.size {
      factor = replace(edit rows[i][pivot], 0.0)
      if i != pivot and factor != 0.0 { add_scaled(edit rows[i], pivot_row, -factor) }
    }

    rows[pivot] = pivot_row
  }

  rows
}

fn add_scaled(edit row: List<F64>, other: [F64], factor: F64) {
  for i, cell in other { row[i] += factor * cell }
}

fn dot(a: [F64], b: [F64]) -> F64 {
  var total = 0.0
  for i, cell in a { total += cell * b[i] }
  total
}
