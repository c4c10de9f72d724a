import ./fixtures { in_scanner, stocked }
import ./rota { Rota, TimeOfDay }
import ./units { day }

test "a draft is a reading once it has a charge and a time" {
  expect Draft(none, 200).reading(7) is none
  expect Draft(40, 200).reading(7) == Reading { charge: 40, at: 7, minutes_used: 200 }
  expect Draft { charge: 40, hours: 2, minutes: none }.reading(7)?.minutes_used == 120
  expect Draft { charge: 40, hours: none, minutes: none }.reading(7) is none
}

test "a night in a parked scanner isn't counted as use" {
  var site = stocked(1, 1)
  site.move(0, in_scanner(0, until: 22 * hour), Reading { charge: 100, at: 14 * hour })
  expect likely_minutes_used(site, 0, Now { minute: 23 * hour }) == 9 * hour
  expect likely_minutes_used(site, 0, Now { minute: 30 * hour }) == 8 * hour
}

test "a battery is offered to an empty scanner, until the end of the shift that it's for" {
  var site = stocked(2, 2)
  site.move(0, in_scanner(0), Reading { charge: 100, at: 0 })
  expect likely_loan(site, 1, none, Now { minute: 13 * hour })
    == Loan { scanner: 1, area: 0, until: 14 * hour }
  expect likely_loan(site, 1, none, Now { minute: 13 * hour + 45 })?.until == 22 * hour
  expect likely_loan(stocked(1, 0), 0, none, Now { minute: 0 }) is none
}

test "in the last half hour of the day, a battery is offered for that and not for the night" {
  expect likely_loan(stocked(1, 1), 0, none, Now { minute: 21 * hour + 35 })?.until == 22 * hour
}

test "on any rota, a night isn't filled in as use, but working late is" (rota: Rota, extra: u8) {
  var site = stocked(1, 1)
  site.settings.rota = rota
  length = rota.hours * hour
  (closes, opens) = (rota.first_start + rota.per_day * length, rota.first_start + day)
  site.move(0, in_scanner(0, until: closes), Reading { charge: 100, at: closes - length })

  // Batteries go out from half an hour before a shift.
  if closes < opens {
    expect likely_minutes_used(site, 0, Now { minute: opens - 30 + extra }) == length
  }

  late = Int(extra) % 30
  expect likely_minutes_used(site, 0, Now { minute: closes + late }) == length + late
}

test "on any rota, a loan that's offered in working hours doesn't run into a night" (
  rota: Rota,
  minute: TimeOfDay,
) {
  var site = stocked(1, 1)
  site.settings.rota = rota
  if rota.current_shift(Now { minute }) is none { return }
  loan = likely_loan(site, 0, none, Now { minute }) else panic("there's a scanner")
  expect loan.until > minute
  for at in minute..loan.until { expect rota.current_shift(Now { minute: at }) is not none }
}
