// Which parts the statistics point to. verdicts.stet has the last word.
import ./fit { Fit }
import ./parts { Part }

// A part that's unusual isn't worth a mention unless it adds this much drain.
const least_fault = F64(1.15).ln()

// The parts that are at fault in some plausible explanation, and those that are in all of them.
pub data Opinion { doubted: List<Part>, convicted: List<Part> }

pub fn Opinion.new(fit: Fit) -> Opinion {
  faults = fit.explanations.map(it => {
    it.unusual_terms().filter(term => it.belief.term(term).mean >= least_fault)
  })

  var doubted = List<Part>(), convicted = List<Part>()
  for part, term in fit.terms {
    if faults.any(terms => terms.has(term)) { doubted.push(part) }
    if faults.all(terms => terms.has(term)) and not rests_on_one_run(fit, term) {
      convicted.push(part)
    }
  }

  Opinion { doubted, convicted }
}

// Whether the best explanation would have too small a fault to mention, if some run were left out.
fn rests_on_one_run(fit: Fit, term: Size) -> Bool {
  fit.measurements.any(it => fit.explanations[0].belief.mean_without(it, [term]) < least_fault)
}
