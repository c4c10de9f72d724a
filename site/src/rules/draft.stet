// The entries of the handover form, and what they start as.
import ./columns { Column }
import ./jobs
import ./parts { BatteryId, Loan, Place }
import ./rota { Now }
import ./units { Minute, Percent, hour }
import ./warehouse { Reading, Warehouse }

pub type Hours = Int where 0 <= it <= 999, "Enter whole hours, from 0 to 999."
pub type Minutes = Int where 0 <= it <= 59, "Enter from 0 to 59 minutes."

pub data Draft { charge: Percent? = none, hours: Hours? = 0, minutes: Minutes? = 0 }

pub fn Draft.new(charge: Percent?, minutes_used: Int) -> Draft {
  used = minutes_used.clamp(0, 999 * hour)
  Draft { charge, hours: used / hour, minutes: used % hour }
}

// It's none until the charge and some part of the time have been entered.
pub fn Draft.reading(self, now: Minute) -> Reading? {
  if @hours is none and @minutes is none { return none }
  Reading { charge: try @charge, at: now, minutes_used: (@hours else 0) * hour + (@minutes else 0) }
}

// A battery that's overdue by a night, or by a whole shift, was most likely left in a scanner that
// was switched off.
pub fn likely_minutes_used(site: Warehouse, id: BatteryId, now: Now) -> Int {
  battery = site.batteries[id]
  loan = battery.loan() else return 0
  rota = site.settings.rota
  reopens = Now { ..now, minute: loan.until }.next(rota.first_start)
  was_left = now.minute - loan.until >= rota.hours * hour
    or (rota.hours * rota.per_day < 24 and now.minute + jobs.changeover >= reopens)
  (if was_left { min(loan.until, now.minute) } else { now.minute }) - battery.since
}

// Where a battery usually goes from here.
pub table next_column(place: Place, has_free_slot: Bool) -> Column {
  :charging | _     => :ready
  :ready    | _     => :in_use
  :waiting  | _     => :charging
  _         | true  => :charging
  _         | false => :waiting
}

// The loan to offer first: the next that's planned for this battery, or else one to an empty
// scanner. It's none if there are no scanners.
pub fn likely_loan(site: Warehouse, id: BatteryId, planned: Loan?, now: Now) -> Loan? {
  if site.batteries[id].loan() is some(loan) and loan.until > now.minute { return loan }

  soon = Now { ..now, minute: now.minute + jobs.changeover }
  rota = site.settings.rota
  until = (rota.current_shift(soon) else rota.shifts_ahead(now)[0]).until
  var ranked = List<(Bool, Bool, Bool, Size)>()
  for number, scanner in site.scanners {
    if scanner.duty == :retired { continue }
    is_full = site.battery_in(number) is not none
    ranked.push((planned?.scanner != number, is_full, scanner.duty != :working, number))
  }

  scanner = (try ranked.min()).3
  Loan { scanner, area: planned?.area else site.scanners[scanner].area, until }
}
