// The entries of a sheet's first step, which has a line for each battery that's out.
import ./draft { Draft }
import ./jobs
import ./parts { BatteryId, Loan }
import ./sheet { Return }
import ./units { Minute }
import ./warehouse { Refusal, Warehouse }

pub data Line { key battery: BatteryId, loan: Loan, is_ticked: Bool, entered: Draft = Draft {} }

// They're in the scanners' order, and those that are nearly due are ticked.
pub fn lines(site: Warehouse, now: Minute) -> List<Line> {
  var found = List<Line>()
  for id, battery in site.batteries {
    loan = battery.loan() else continue
    found.push(Line { battery: id, loan, is_ticked: loan.until <= now + jobs.changeover })
  }

  found.sorted_by(line => line.loan.scanner)
}

// It's none until the reading has been entered. When it was taken is left to the recording.
fn Line.as_return(self) -> Return? {
  reading = try @entered.reading(0)
  Return { battery: @battery, charge: reading.charge, minutes_used: reading.minutes_used }
}

pub fn Line.is_missing(self) -> Bool { @is_ticked and @as_return() is none }

pub fn Line.refusal(self, site: Warehouse) -> Refusal? {
  if @is_ticked { (try @as_return()).refusal(site) } else { none }
}

// It's none while a reading is missing or impossible.
pub fn returns(site: Warehouse, entered: [Line]) -> List<Return>? {
  if entered.any(line => line.is_missing() or line.refusal(site) is not none) { return none }
  entered.filter(line => line.is_ticked).filter_map(line => line.as_return())
}
