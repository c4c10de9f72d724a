// Turns the planned drains into charges and times.
import ./chargers
import ./diagnosis { Diagnosis }
import ./parts { Battery, BatteryId, Setup }
import ./units { Minute, Percent }
import ./warehouse { Reserve, Warehouse }

// Swaps are planned for round times.
const swap_step = 5

// No runtime is predicted to be longer than this, whatever a strange history implies.
const longest_runtime = 100 * units.hour

// The minutes until a charge drops to the reserve, at this many percent an hour.
pub fn runtime(charge: Percent, drain: F64, reserve: Reserve) -> Int {
  (F64(charge - reserve) * 60.0 / drain).to_int_clamped(0, longest_runtime)
}

// The time by which a battery that goes in at `from` should be swapped.
pub fn runs_low(
  diagnosis: Diagnosis,
  setup: Setup,
  charge: Percent,
  from: Minute,
  reserve: Reserve,
) -> Minute {
  // It goes by the cautious drain of this very setup, and is only ever rounded to an earlier time.
  claim if diagnosis.planned_drain(setup.parts()) returns drain {
    0 <= from + runtime(charge, drain.cautious, reserve) - result < 5
  }

  exact = from + runtime(charge, diagnosis.planned_drain(setup.parts()).cautious, reserve)
  exact - exact.floor_mod(swap_step)
}

// The likeliest charge after some time in a scanner.
pub fn charge_left(diagnosis: Diagnosis, setup: Setup, charge: Percent, minutes: Int) -> Percent {
  used = diagnosis.planned_drain(setup.parts()).likely.middle() * F64(max(0, minutes)) / 60.0
  (F64(charge) - used).round().to_int_clamped(0, 100)
}

// A battery is only read when it changes hands, so in a scanner or a charger this is an estimate.
pub fn charge_now(site: Warehouse, diagnosis: Diagnosis, id: BatteryId, now: Minute) -> Percent {
  require id < site.batteries.size
  claim if site.batteries[id].place is not (:in_use(_) | :charging) {
    result == site.batteries[id].charge
  }

  battery = site.batteries[id]
  minutes = now - battery.since
  match battery.place {
    :in_use(loan) => charge_left(diagnosis, loan.setup(id), battery.charge, minutes)
    :charging => chargers.charge_after(battery.charge, minutes, site.settings)
    else => battery.charge
  }
}
