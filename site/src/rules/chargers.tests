import ./units { hour }

// An empty battery takes 100 minutes, so each minute adds a percent.
const settings = Settings { charge_minutes: 100 }
const nine = Now { minute: 9 * hour }

fn asks(battery: BatteryId, charge: Percent, priority: Priority = :normal) -> Request {
  Request { battery, charge, free_from: nine.minute, priority }
}

// Each slot's batteries, with the minutes after nine at which they start and stop.
fn timetable(chargers: Chargers) -> List<List<(BatteryId, Int, Int)>> {
  chargers.slots.map(slot => {
    slot.bookings.map(it => (it.battery, it.from - nine.minute, it.until - nine.minute))
  })
}

test "the batteries that will be full soonest go first, as slots come free" {
  seated = Request { ..asks(0, 50), free_from: nine.minute - 20 }
  var chargers = Chargers(2, [seated], settings, nine)
  chargers.book_all([asks(1, 10), asks(2, 60), asks(3, 30)])
  expect timetable(chargers) == [[(0, -20, 30), (3, 30, 100)], [(2, 0, 40), (1, 40, 130)]]
}

test "priority comes before charge" {
  var chargers = Chargers(1, [], settings, nine)
  chargers.book_all([asks(0, 90, priority: :last), asks(1, 80), asks(2, 0, priority: :urgent)])
  expect chargers.bookings().map(booking => booking.battery) == [2, 1, 0]
}

test "a slot isn't kept for a battery that's still out" {
  var chargers = Chargers(1, [], settings, nine)
  chargers.book_all([Request { ..asks(0, 90), free_from: 12 * hour }, asks(1, 20)])
  expect timetable(chargers) == [[(1, 0, 80), (0, 180, 190)]]
}

test "a slot that comes free at night is refilled in the morning" {
  var chargers = Chargers(1, [], settings, Now { minute: 22 * hour + 10 })
  chargers.book_all([asks(0, 50), asks(1, 40)])
  expect chargers.bookings().map(booking => booking.from) == [22 * hour + 10, 30 * hour]
}

test "a battery that's needed early gives up its turn" {
  var chargers = Chargers(1, [], settings, nine)
  chargers.book_all([asks(0, 50), asks(1, 40)])
  chargers.release(0, nine.minute + 20)
  chargers.release(1, nine.minute + 50)
  expect timetable(chargers) == [[(0, 0, 20)]]
}

test "with no slots, nothing is booked" {
  var chargers = Chargers(0, [], settings, nine)
  chargers.book_all([asks(0, 50)])
  expect chargers.bookings().is_empty()
}

test "a battery is full when its turn ends, and not before" (charge: Percent, it: Settings) {
  minutes = minutes_to_fill(charge, it)
  expect charge_after(charge, minutes, it) == 100
  expect charge == 100 or charge_after(charge, minutes - 1, it) < 100
}
