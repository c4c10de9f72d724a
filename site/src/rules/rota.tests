fn at(hours: Int, minutes: Int = 0) -> Now { Now { minute: hours * hour + minutes } }

fn hours_of(shifts: [Shift]) -> List<(Int, Int)> {
  shifts.map(shift => (shift.from / hour, shift.until / hour))
}

test "two shifts follow one another, and then there's a night" {
  expect hours_of(Rota {}.shifts_ahead(at(5, 59))) == [(6, 14)]
  expect hours_of(Rota {}.shifts_ahead(at(6))) == [(6, 14), (14, 22)]
  expect hours_of(Rota {}.shifts_ahead(at(14))) == [(14, 22), (30, 38)]
  expect hours_of(Rota {}.shifts_ahead(at(22))) == [(30, 38)]
}

test "a night shift runs past midnight" {
  expect hours_of(Rota { per_day: 3 }.shifts_ahead(at(26))) == [(22, 30), (30, 38)]
}

test "shifts go by the local clock" {
  new_york = Now { minute: 12 * hour, utc_offset: -5 * hour }
  expect hours_of(Rota {}.shifts_ahead(new_york)) == [(11, 19), (19, 27)]
}

test "nobody moves a battery at night" {
  expect Rota {}.next_staffed(at(22)) == 22 * hour
  expect Rota {}.next_staffed(at(22, 1)) == 30 * hour
  expect Rota { per_day: 3 }.next_staffed(at(3)) == 3 * hour
}

test "the next shift is the current one once it starts" (rota: Rota, minute: u32, offset: i8) {
  now = Now { minute, utc_offset: Int(offset) * 5 }
  next = rota.next_shift(now)
  expect rota.current_shift(Now { ..now, minute: next.from }) == next
  expect rota.current_shift(Now { ..now, minute: next.from - 1 }) is none
    or rota.current_shift(Now { ..now, minute: next.from - 1 }) == rota.current_shift(now)
}
