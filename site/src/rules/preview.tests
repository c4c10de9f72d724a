// The form's preview and recording.stet have to agree, so they're tested together.
import random
import ./fixtures { diagnose, in_scanner, scrambled, stocked }
import ./parts { Place }
import ./recording { record }
import ./units { Percent, hour }
import ./warehouse { Reading, Refusal }

const seven = Now { minute: 7 * hour }

fn form_for(site: Warehouse, handover: Handover, now: Now) -> Preview {
  Preview(site, diagnose(site), plan_for(site, now), handover, now)
}

fn preview_of(site: Warehouse, battery: Size, to: Place, charge: Int) -> Preview {
  form_for(site, Handover { battery, to, reading: Reading { charge, at: seven.minute } }, seven)
}

test "a battery that would fall short can go out only if there's a spare to follow it" {
  with_spare = preview_of(stocked(2, 1), 0, in_scanner(0, until: 14 * hour), 50)
  expect with_spare.is_allowed() and with_spare.relay?.legs.size == 2
  expect not preview_of(stocked(1, 1), 0, in_scanner(0, until: 14 * hour), 50).is_allowed()
  expect preview_of(stocked(1, 1), 0, in_scanner(0, until: 10 * hour), 50).is_allowed()
}

test "setting aside a scanner's spare is allowed, but is pointed out" {
  var site = stocked(2, 2)
  site.move(0, in_scanner(1, until: 14 * hour), Reading { charge: 50, at: seven.minute })
  preview = preview_of(site, 1, :suspect, 100)
  expect preview.is_allowed() and preview.stranded.map(it => it.job.scanner) == [1]
}

test "a loan is only recorded if it's seen through, and isn't already over" {
  var site = stocked(1, 1)
  reading = Reading { charge: 55, at: seven.minute }
  loan = Handover { battery: 0, to: in_scanner(0, until: 11 * hour), reading }
  expect record(
    edit site,
    Handover { ..loan, to: in_scanner(0, until: 11 * hour + 1) },
    seven,
  ) fails Refusal.falls_short
  expect record(
    edit site,
    Handover { ..loan, to: in_scanner(0, until: 7 * hour) },
    seven,
  ) fails Refusal.time_passed
  expect site == stocked(1, 1)

  // The 45% above the reserve lasts four hours, at the cautious first guess of just over 11%.
  record(edit site, loan, seven)
  expect site.batteries.map(it => (it.place, it.charge)) == [(loan.to, 55)]
}

fn lend(edit site: Warehouse, battery: Size, scanner: Size, charge: Int, until: Int) {
  reading = Reading { charge, at: seven.minute }
  record(
    edit site,
    Handover { battery, to: in_scanner(scanner, until: until * hour), reading },
    seven,
  )
}

test "a new loan can't take the only spare of a scanner that's out, until that loan is cut short" {
  var site = stocked(2, 2)
  lend(edit site, 0, 0, 55, 14)
  expect lend(edit site, 1, 1, 100, 14) fails Refusal.falls_short
  expect not preview_of(site, 1, in_scanner(1, until: 14 * hour), 100).is_allowed()

  site.end_loan(0, 11 * hour)
  lend(edit site, 1, 1, 100, 14)
}

test "nor can a weaker battery go out, if it would need that spare first" {
  var site = stocked(3, 2, slots: 0)
  site.move(1, :waiting, Reading { charge: 0, at: 0 })
  lend(edit site, 0, 0, 55, 14)
  expect lend(edit site, 1, 1, 40, 14) fails Refusal.falls_short

  // It can go out for as long as it lasts alone.
  lend(edit site, 1, 1, 40, 9)
}

test "a scanner that's short anyway keeps the spare that it has" {
  var site = stocked(2, 2)
  site.move(0, in_scanner(0, until: 22 * hour), Reading { charge: 55, at: seven.minute })
  expect lend(edit site, 1, 1, 100, 14) fails Refusal.falls_short
}

test "a scanner that's short with no spare doesn't hold up a loan" {
  var site = stocked(2, 2, slots: 0)
  site.move(1, :waiting, Reading { charge: 0, at: 0 })
  site.move(0, in_scanner(0, until: 14 * hour), Reading { charge: 55, at: seven.minute })
  lend(edit site, 1, 1, 100, 14)
}

test "the form allows just what's recorded, and the shorter loans that it offers lead there" (
  seed: u32,
  pick: u8,
  charge: Percent,
  minutes: u8,
) {
  (start, now) = scrambled(seed)
  var site = start, until = now.minute + 1 + 3 * Int(minutes)
  (battery, scanner) = (Int(pick) % site.batteries.size, Int(pick) / 16 % site.scanners.size)
  is_out = site.batteries[battery].place is :in_use(_)
  reading = Reading {
    charge: if is_out { min(charge, site.batteries[battery].charge) } else { charge },
    at: now.minute,
  }

  outgoing = Reading { charge: 0, at: now.minute, minutes_used: 300 }
  for _ in 0..10 {
    handover = Handover { battery, to: in_scanner(scanner, until: until), reading, outgoing }
    shown = form_for(site, handover, now)
    if shown.is_allowed() {
      expect record(edit site, handover, now) succeeds
      return
    }

    expect record(edit site, handover, now) fails Refusal.falls_short
    until = shown.relay?.reach() else panic("only a loan is refused")

    // The form says that this one is too low to go out at all.
    if until <= now.minute { return }
    for relay in shown.stranded { site.end_loan(relay.legs[0].battery, relay.reach()) }
  }

  panic("the form's offers never led to a loan")
}

// Most of its scanners are out, with few spares, and so few runs that one more can change every
// forecast. The handover is a swap, or reads a battery and leaves it in, or passes it to another
// scanner.
fn mid_shift(seed: u32) -> (Warehouse, Handover, Now) {
  var rng = random.new(seed)
  scanners = 2 + rng.below(4)
  var site = stocked(scanners + 1 + rng.below(3), scanners, slots: rng.below(3))
  for id in 0..rng.below(3) {
    site.move(id, in_scanner(id), Reading { charge: 100, at: 0 })
    site.move(id, :ready, Reading { charge: 55 + rng.below(10), at: 300, minutes_used: 300 })
  }

  minutes_used = hour + rng.below(3 * hour)
  now = Now { minute: 6 * hour + minutes_used }
  for id in 0..scanners {
    // Half of the time, S0 is due back with a battery that's too flat to be anyone's spare.
    is_due = id == 0 and rng.below(2) == 0
    charge = if is_due { 13 * minutes_used / hour } else { min(100, 55 + rng.below(80)) }
    until = if is_due { now.minute } else { 14 * hour }
    site.move(id, in_scanner(id, until: until), Reading { charge, at: 6 * hour })
  }

  readings = site.batteries.map(it => {
    used = if it.place is :in_use(_) { (4 + rng.below(10)) * minutes_used / hour } else { 0 }
    Reading { charge: it.charge - used, at: now.minute, minutes_used }
  })

  battery = rng.below(site.batteries.size)
  to = in_scanner(0, until: 11 * hour + rng.below(4) * hour)
  (site, Handover { battery, to, reading: readings[battery], outgoing: readings[0] }, now)
}

// The same moves and charges, but with no time used, so that there's nothing to learn from them.
fn untimed(handover: Handover) -> Handover {
  Handover {
    ..handover,
    reading: Reading { ..handover.reading, minutes_used: 0 },
    outgoing: handover.outgoing.map(it => Reading { ..it, minutes_used: 0 }),
  }
}

fn is_recorded(site: Warehouse, handover: Handover, now: Now) -> Bool {
  var changed = copy site
  record(edit changed, handover, now) catch :falls_short { return false }
  changed == handover.applied_to(site)
}

test "what a loan's readings teach can only get it refused for its own sake" (seed: u32) {
  (site, handover, now) = mid_shift(seed)
  if is_recorded(site, untimed(handover), now) {
    own = plan_for(handover.applied_to(site), now).relay_for(0) else panic("S0 is out")
    expect is_recorded(site, handover, now) == own.is_complete()
  }
}

fn scanners_of(relays: [Relay]) -> List<Size> { relays.map(it => it.job.scanner).sorted() }

test "of the scanners that lose their cover, only those that would anyway hold up the loan" (
  seed: u32,
) {
  (site, handover, now) = mid_shift(seed)
  (before, after) = (plan_for(site, now), plan_for(handover.applied_to(site), now))
  shown = form_for(site, handover, now)
  would_anyway = scanners_of(form_for(site, untimed(handover), now).stranded)
  for scanner in 1..site.scanners.size {
    if site.battery_in(scanner) == handover.battery { continue }
    earlier = before.relay_for(scanner) else panic("every scanner is out")
    later = after.relay_for(scanner) else panic("every scanner is out")
    had_cover = earlier.reach() == 14 * hour or earlier.legs.size > 1
    loses_cover = had_cover and later.reach() < earlier.reach()
    expect shown.stranded.has(later) == (loses_cover and would_anyway.has(scanner))
    expect shown.found_short.has(later) == (loses_cover and not would_anyway.has(scanner))
  }

  expect shown.is_allowed() == is_recorded(site, handover, now)
}

test "a battery that reads low can't stay in by taking another scanner's spare" {
  var site = stocked(3, 2)
  lend(edit site, 0, 0, 55, 14)
  lend(edit site, 1, 1, 100, 14)
  expect preview_of(site, 1, in_scanner(1, until: 14 * hour), 90).is_allowed()
  expect scanners_of(preview_of(site, 1, in_scanner(1, until: 14 * hour), 30).stranded) == [0]
  expect lend(edit site, 1, 1, 30, 14) fails Refusal.falls_short
}
