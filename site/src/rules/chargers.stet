// Decides which batteries get the chargers, and when.
import ./parts { BatteryId }
import ./rota { Now }
import ./units { Minute, Percent }
import ./warehouse { Settings }

// A battery's turn on a charger, and the charge that it starts with.
pub data Booking { battery: BatteryId, charge: Percent, from: Minute, until: Minute }

// The turn as it is if the battery is taken off at that time.
pub fn Booking.ended_by(self, at: Minute) -> Booking { Booking { ..self, until: min(@until, at) } }

// Whether it leaves this battery free for all of that time.
pub spec fn Booking.leaves_free(self, battery: BatteryId, from: Minute, until: Minute) -> Bool {
  @battery != battery or @until <= from or until <= @from
}

// Whether it's the other turn, or the start of it.
pub spec fn Booking.is_start_of(self, other: Booking) -> Bool { self == other.ended_by(@until) }

// One slot's timetable. It never has two batteries at once.
pub type Slot { pub readonly bookings: List<Booking> = [] }
  claim every later in 0..@bookings.size {
    every earlier in 0..later { @bookings[earlier].until <= @bookings[later].from }
  }
  claim every booking in @bookings { booking.from <= booking.until }

fn Slot.free_from(self, earliest: Minute) -> Minute {
  claim result >= earliest and every booking in @bookings { booking.until <= result }

  max(earliest, @bookings.last()?.until else earliest)
}

fn Slot.book(
  edit self,
  request: Request,
  earliest: Minute,
  settings: Settings,
) -> ignorable Booking {
  claim @bookings == old @bookings + [result]
  claim result.fills(request.battery, request.charge, settings)
    and result.from == (old self).free_from(earliest)

  from = @free_from(earliest)
  until = from + minutes_to_fill(request.charge, settings)
  booking = Booking { battery: request.battery, charge: request.charge, from, until }
  @bookings.push(booking)
  booking
}

// Ends any turn that this battery would still be having, or waiting for, at that time.
fn Slot.release(edit self, battery: BatteryId, at: Minute) {
  claim every booking in old @bookings {
    if booking.battery != battery {
      @bookings.has(booking)
    } else if booking.from < at {
      @bookings.has(booking.ended_by(at))
    }
  }

  claim every booking in @bookings {
    (booking.battery != battery or booking.until <= at)
      and any earlier in old @bookings { booking.is_start_of(earlier) }
  }

  @bookings.retain(booking => booking.battery != battery or booking.from < at)
  for edit booking in @bookings {
    if booking.battery == battery { booking = booking.ended_by(at) }
  }
}

// Whether it's this battery's turn, and lasts just long enough to fill it from that charge.
pub spec fn Booking.fills(self, battery: BatteryId, charge: Percent, settings: Settings) -> Bool {
  @battery == battery and @charge == charge and @until - @from == minutes_to_fill(charge, settings)
}

// Chargers are taken to fill a battery at a steady rate.
pub fn minutes_to_fill(charge: Percent, settings: Settings) -> Int {
  claim result >= 0
  claim 0 <= 100 * result - (100 - charge) * settings.charge_minutes < 100

  ((100 - charge) * settings.charge_minutes).ceil_div(100)
}

pub fn charge_after(charge: Percent, minutes: Int, settings: Settings) -> Percent {
  claim charge <= result

  // No charge is counted on that the charger hasn't had time to give.
  claim (result - charge) * settings.charge_minutes <= 100 * max(0, minutes)
  claim result == 100 or (result + 1 - charge) * settings.charge_minutes > 100 * minutes

  min(100, charge + max(0, minutes) * 100 / settings.charge_minutes)
}

pub type Priority = urgent | normal | last | top_up

// A battery that wants a charger from the time that it's `free_from`. Top-ups go in their `order`.
pub data Request {
  battery: BatteryId,
  charge: Percent,
  free_from: Minute,
  priority: Priority,
  order: Size = 0,
}

pub spec fn are_for_different_batteries(requests: [Request]) -> Bool {
  every i, a in requests {
    every j, b in requests { i == j or a.battery != b.battery }
  }
}

// Whether the turn is a whole one, and starts no sooner than the battery is free.
pub spec fn Booking.answers(self, request: Request, settings: Settings) -> Bool {
  @fills(request.battery, request.charge, settings) and @from >= request.free_from
}

pub type Chargers { pub readonly slots: List<Slot>, pub readonly settings: Settings, now: Now }
  // A battery is never in two slots at once.
  claim every i, one in @slots {
    every j, other in @slots { i == j or are_apart(one, other) }
  }

spec fn are_apart(one: Slot, other: Slot) -> Bool {
  every a in one.bookings {
    every b in other.bookings { a.leaves_free(b.battery, b.from, b.until) }
  }
}

pub spec fn Chargers.has(self, booking: Booking) -> Bool {
  opaque
  any slot in @slots { slot.bookings.has(booking) }
}

// Whether the battery has a whole turn that starts then.
pub spec fn Chargers.fill_from(self, battery: BatteryId, charge: Percent, from: Minute) -> Bool {
  any turn: Booking {
    @has(turn) and turn.from == from and turn.fills(battery, charge, @settings)
  }
}

// Whether all of the battery's turns are over by that time.
pub spec fn Chargers.are_done_with(self, battery: BatteryId, at: Minute) -> Bool {
  every booking: Booking {
    if @has(booking) and booking.battery == battery { booking.until <= at }
  }
}

// The batteries that are `seated` are in a slot already, and have been since they were free.
pub fn Chargers.new(count: Size, seated: [Request], settings: Settings, now: Now) -> Chargers {
  require seated.size <= count
  proved require are_for_different_batteries(seated)
  claim result.slots.size == count and result.settings == settings
  claim every request in seated {
    result.fill_from(request.battery, request.charge, request.free_from)
  }

  claim every booking: Booking {
    result.has(booking) == any request in seated {
      booking.answers(request, settings) and booking.from == request.free_from
    }
  }

  var slots = List.filled(count, Slot {})
  for i, request in seated { slots[i].book(request, request.free_from, settings) }
  Chargers { slots, settings, now }
}

// Whenever a slot comes free, it goes to the waiting battery that will be full soonest, among those
// of the highest priority. That keeps full batteries coming as fast as it can.
pub fn Chargers.book_all(edit self, take requests: List<Request>) -> ignorable List<Booking> {
  proved require are_for_different_batteries(requests)
  proved require every request in requests { @are_done_with(request.battery, request.free_from) }
  claim @slots.size == old @slots.size and @settings == old @settings
  claim every booking: Booking {
    @has(booking) == ((old self).has(booking) or result.has(booking))
  }

  claim every booking in result {
    any request in old requests { booking.answers(request, @settings) }
  }

  var waiting = requests, made = List<Booking>()
  while not waiting.is_empty() and not @slots.is_empty() {
    invariant are_for_different_batteries(waiting)
    invariant every request in waiting {
      (old requests).has(request) and @are_done_with(request.battery, request.free_from)
    }

    slot = position_of_least(@slots.map(it => it.free_from(@now.minute)))
    free_from = @slots[slot].free_from(@now.minute)
    ranks = waiting.map(it => (@start_for(it, free_from), Int(it.priority), it.order, -it.charge))
    next = waiting.remove(position_of_least(ranks))
    made.push(@book(slot, next, @start_for(next, free_from)))
  }

  made
}

fn Chargers.book(edit self, slot: Size, request: Request, earliest: Minute) -> Booking {
  proved require request.free_from <= earliest
    and @are_done_with(request.battery, request.free_from)
  claim @slots.size == old @slots.size and @settings == old @settings
  claim result.answers(request, @settings)
  claim every booking: Booking {
    @has(booking) == ((old self).has(booking) or booking == result)
  }

  prove every it in @slots {
    every booking in it.bookings { @has(booking) }
  }

  @slots[slot].book(request, earliest, @settings)
}

fn Chargers.start_for(self, request: Request, slot_free_from: Minute) -> Minute {
  @when_attended(max(request.free_from, slot_free_from))
}

// Someone is there now, or they wouldn't be looking at the plan. Later, it goes by the rota.
pub fn Chargers.when_attended(self, minute: Minute) -> Minute {
  if minute <= @now.minute { return @now.minute }
  @settings.rota.next_staffed(Now { ..@now, minute })
}

fn position_of_least<T: Ordered + Equal + Copy>(keys: [T]) -> Size {
  keys.find(keys.min() else panic("there's at least one")) else panic("it came from the list")
}

// Whether these have no turn that the others lack, and none that's longer.
pub spec fn Chargers.are_cut_from(self, others: Chargers) -> Bool {
  every booking: Booking {
    if @has(booking) {
      any whole: Booking { others.has(whole) and booking.is_start_of(whole) }
    }
  }
}

pub fn Chargers.release(edit self, battery: BatteryId, at: Minute) {
  claim @slots.size == old @slots.size and @settings == old @settings
  claim @are_done_with(battery, at)
  claim every booking: Booking {
    if (old self).has(booking) {
      if booking.battery != battery {
        @has(booking)
      } else if booking.from < at {
        @has(booking.ended_by(at))
      }
    }
  }

  claim @are_cut_from(old self)

  for edit slot in @slots { slot.release(battery, at) }
}

pub fn Chargers.bookings(self) -> List<Booking> {
  claim every booking: Booking { result.has(booking) == @has(booking) }

  @slots.flat_map(slot => slot.bookings).sorted_by(booking => booking.from)
}
