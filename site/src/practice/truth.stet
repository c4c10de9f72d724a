// What's really wrong in the practice warehouse. Only its gauges read this, so the page has to find
// it out as it would anywhere else.
import random
import ../rules/chargers
import ../rules/parts { BatteryId, Part, Setup }
import ../rules/units { Minute }
import ../rules/warehouse { Reading, Warehouse }

// In percent an hour.
const usual_drain = 7.6

// Each planted fault, and what it multiplies the drain by.
pub const faults: List<(Part, F64)> = [
  (:battery(3), 1.6),
  (:battery(8), 1.55),
  (:battery(14), 1.35),
  (:battery(17), 1.9),
  (:scanner(2), 1.4),
  (:scanner(7), 1.35),
  (:area(3), 1.5),
]

// The work differs a little from run to run, but a gauge that's read twice says the same.
fn drain(setup: Setup, began: Minute) -> F64 {
  var rng = random.stream(began, setup.battery)
  var drain = usual_drain * (0.05 * rng.normal()).exp()
  for (part, factor) in faults {
    if setup.has(part) { drain *= factor }
  }

  drain
}

pub fn read_gauge(site: Warehouse, id: BatteryId, now: Minute) -> Reading {
  battery = site.batteries[id]
  minutes = max(0, now - battery.since)
  match battery.place {
    :in_use(loan) => {
      a_minute = drain(loan.setup(id), battery.since) / 60.0
      minutes_used = min(minutes, (F64(battery.charge) / a_minute).round().to_int_clamped())
      left = F64(battery.charge) - a_minute * F64(minutes_used)
      Reading { charge: left.round().to_int_clamped(0, 100), at: now, minutes_used }
    }
    :charging => Reading {
      charge: chargers.charge_after(battery.charge, minutes, site.settings),
      at: now,
    }
    else => Reading { charge: battery.charge, at: now }
  }
}
