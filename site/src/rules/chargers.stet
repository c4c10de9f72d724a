// Decides which batteries get the chargers, and when.
import ./parts { BatteryId }
import ./rota { Now }
import ./units { Minute, Percent }
import ./warehouse { Settings }

// A battery's turn on a charger, and the charge that it starts with.
pub data Booking { battery: BatteryId, charge: Percent, from: Minute, until: Minute }

// One slot's timetable. It never has two batteries at once.
pub type Slot { pub readonly bookings: List<Booking> = [] }
  claim every later in 0..@bookings.size {
    every earlier in 0..later { @bookings[earlier].until <= @bookings[later].from }
  }
  claim every booking in @bookings { booking.from <= booking.until }

fn Slot.free_from(self, earliest: Minute) -> Minute {
  claim result >= earliest and every booking in @bookings { booking.until <= result }

  max(earliest, @bookings.last()?.until else earliest)
}

fn Slot.book(
  edit self,
  request: Request,
  earliest: Minute,
  settings: Settings,
) -> ignorable Booking {
  from = @free_from(earliest)
  until = from + minutes_to_fill(request.charge, settings)
  booking = Booking { battery: request.battery, charge: request.charge, from, until }
  @bookings.push(booking)
  booking
}

// Ends any turn that this battery would still be having, or waiting for, at that time.
fn Slot.release(edit self, battery: BatteryId, at: Minute) {
  last = @bookings.find_last_where(booking => booking.battery == battery) else return
  if at <= @bookings[last].from {
    _ = @bookings.remove(last)
  } else {
    @bookings[last].until = min(@bookings[last].until, at)
  }
}

// Chargers are taken to fill a battery at a steady rate.
pub fn minutes_to_fill(charge: Percent, settings: Settings) -> Int {
  claim result >= 0

  ((100 - charge) * settings.charge_minutes).ceil_div(100)
}

pub fn charge_after(charge: Percent, minutes: Int, settings: Settings) -> Percent {
  claim charge <= result

  min(100, charge + max(0, minutes) * 100 / settings.charge_minutes)
}

pub type Priority = urgent | normal | last

// A battery that wants a charger from the time that it's `free_from`.
pub data Request { battery: BatteryId, charge: Percent, free_from: Minute, priority: Priority }

pub type Chargers { pub readonly slots: List<Slot>, settings: Settings, now: Now }

// The batteries that are `seated` are in a slot already, and have been since they were free.
pub fn Chargers.new(count: Size, seated: [Request], settings: Settings, now: Now) -> Chargers {
  require seated.size <= count
  claim result.slots.size == count

  var slots = List.filled(count, Slot {})
  for i, request in seated { slots[i].book(request, request.free_from, settings) }
  Chargers { slots, settings, now }
}

// Whenever a slot comes free, it goes to the waiting battery that will be full soonest, among those
// of the highest priority. That keeps full batteries coming as fast as it can.
pub fn Chargers.book_all(edit self, take requests: List<Request>) -> ignorable List<Booking> {
  claim @slots.size == old @slots.size

  var waiting = requests, made = List<Booking>()
  while not waiting.is_empty() and not @slots.is_empty() {
    slot = position_of_least(@slots.map(it => it.free_from(@now.minute)))
    free_from = @slots[slot].free_from(@now.minute)
    ranks = waiting.map(it => (@start_for(it, free_from), Int(it.priority), -it.charge))
    next = waiting.remove(position_of_least(ranks))
    made.push(@slots[slot].book(next, @start_for(next, free_from), @settings))
  }

  made
}

fn Chargers.start_for(self, request: Request, slot_free_from: Minute) -> Minute {
  @when_attended(max(request.free_from, slot_free_from))
}

// Someone is there now, or they wouldn't be looking at the plan. Later, it goes by the rota.
pub fn Chargers.when_attended(self, minute: Minute) -> Minute {
  if minute <= @now.minute { return @now.minute }
  @settings.rota.next_staffed(Now { ..@now, minute })
}

fn position_of_least<T: Ordered + Equal + Copy>(keys: [T]) -> Size {
  keys.find(keys.min() else panic("there's at least one")) else panic("it came from the list")
}

pub fn Chargers.release(edit self, battery: BatteryId, at: Minute) {
  claim @slots.size == old @slots.size

  for edit slot in @slots { slot.release(battery, at) }
}

pub fn Chargers.bookings(self) -> List<Booking> {
  @slots.flat_map(slot => slot.bookings).sorted_by(booking => booking.from)
}
