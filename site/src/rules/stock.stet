// The batteries that a plan can still draw on, and the charge that each will have.
import ./chargers { Booking, Chargers, Priority, Request }
import ./parts { Battery, BatteryId, ScannerId }
import ./rota { Now }
import ./units { Minute, Percent }
import ./warehouse { Warehouse }

// A battery in Ready needs a charger if it has less than this.
const enough_for_ready = 80

// A battery that comes back can stay in its scanner, but isn't counted on for another for this many
// minutes.
const turnaround = 15

// The charge that a battery is left with, and the time from which it's free to go anywhere.
pub data Rest { charge: Percent, from: Minute }

data Supply { rest: Rest, charging_from: Minute? = none, last_in: ScannerId? = none }

// A battery that the plan has out in a scanner, and how it will be left afterward.
pub data DueBack { battery: BatteryId, scanner: ScannerId, rest: Rest }

// A battery that's picked up at some time, and the charge that it has then.
pub data Pickup { battery: BatteryId, at: Minute, charge: Percent }

// Whether the battery is free by then, and has gained no more than it could in a turn of its own
// since its rest began.
pub spec fn Pickup.can_follow(self, rest: Rest, timetable: Chargers) -> Bool {
  opaque
  rest.from <= @at
    and (@charge == rest.charge or any turn: Booking {
      timetable.has(turn)
        and turn.battery == @battery
        and turn.charge == rest.charge
        and rest.from <= turn.from < @at
        and (@charge - rest.charge) * timetable.settings.charge_minutes
          <= 100 * (min(turn.until, @at) - turn.from)
    })
}

// Whether any charge that it could count on in one timetable, it still can in the other.
pub spec fn Pickup.survives(self, before: Chargers, after: Chargers) -> Bool {
  every rest: Rest {
    if @can_follow(rest, before) { @can_follow(rest, after) }
  }
}

pub type Stock {
  supplies: Map<BatteryId, Supply>,
  // The batteries that have been given out, and aren't counted on again until they're taken back.
  due_back: Map<BatteryId, DueBack> = Map(),
  pub readonly chargers: Chargers,
  priorities: List<Priority>,
}
  claim every id, it in @supplies {
    if it.charging_from is some(from) {
      it.rest.from <= from and @chargers.fill_from(id, it.rest.charge, from)
    }
  }
  claim every id, it in @due_back {
    it.battery == id and not @supplies.has(id) and @chargers.are_done_with(id, it.rest.from)
  }
  claim every booking: Booking {
    if @chargers.has(booking) {
      @supplies.has(booking.battery) or @due_back.has(booking.battery)
    }
  }

// It's none for a battery that the stock hasn't been told of.
pub spec fn Stock.rest_of(self, battery: BatteryId) -> Rest? {
  if @supplies.get(battery) is some(supply) { supply.rest } else { @due_back.get(battery)?.rest }
}

// The rest of a battery that's at the desk. One that's in a slot was free when it was put there.
pub spec fn rest_at_desk(battery: Battery, now: Minute) -> Rest? {
  match battery.place {
    :waiting | :ready => Rest { charge: battery.charge, from: now }
    :charging => Rest { charge: battery.charge, from: min(battery.since, now) }
    else => none
  }
}

// It starts with the batteries that are at the desk. `priorities` has one for each battery. The
// `top_ups` get a turn too, in that order, after all those that need one.
pub fn Stock.new(
  site: Warehouse,
  take priorities: List<Priority>,
  top_ups: [BatteryId],
  now: Now,
) -> Stock {
  claim result.chargers.slots.size == site.slots and result.chargers.settings == site.settings
  claim every id: BatteryId {
    result.rest_of(id)
      == if site.batteries.get(id) is some(battery) {
        rest_at_desk(battery, now.minute)
      } else {
        none
      }
  }

  var supplies = Map<BatteryId, Supply>(), seated = List<Request>(), waiting = List<Request>()
  for id, battery in site.batteries {
    invariant every other: BatteryId {
      supplies.get(other)?.rest
        == if other < id { rest_at_desk(site.batteries[other], now.minute) } else { none }
    }

    invariant every other, it in supplies {
      if it.charging_from is some(from) {
        it.rest.from <= from and any request in seated {
          request.battery == other
            and request.charge == it.rest.charge
            and request.free_from == from
        }
      }
    }

    if battery.place is not (:waiting | :charging | :ready) { continue }
    charging_from: Minute? = if battery.place is :charging { battery.since } else { none }
    rest = Rest { charge: battery.charge, from: min(charging_from else now.minute, now.minute) }
    supplies[id] = Supply { rest, charging_from }
    request = Request {
      battery: id,
      charge: battery.charge,
      free_from: now.minute,
      priority: priorities[id],
    }

    if charging_from is some(since) { seated.push(Request { ..request, free_from: since }) }
    if needs_a_charger(battery) {
      waiting.push(request)
    } else if battery.place is :ready and top_ups.find(id) is some(order) {
      waiting.push(Request { ..request, priority: :top_up, order })
    }
  }

  chargers = Chargers(site.slots, seated, site.settings, now)
  var stock = Stock { supplies, chargers, priorities }
  stock.book(waiting)
  stock
}

pub fn needs_a_charger(battery: Battery) -> Bool {
  match battery.place {
    :waiting => battery.charge < 100
    :ready => battery.charge < enough_for_ready
    else => false
  }
}

fn Stock.book(edit self, take requests: List<Request>) {
  proved require chargers.are_for_different_batteries(requests)
  proved require every request in requests {
    @supplies.get(request.battery) is some(supply)
      and supply.rest == Rest { charge: request.charge, from: request.free_from }
      and @chargers.are_done_with(request.battery, request.free_from)
  }

  claim @has_only_booked(old self)

  for booking in @chargers.book_all(requests) {
    @supplies[booking.battery].charging_from = booking.from
  }
}

pub spec fn Stock.can_give(self, pickup: Pickup) -> Bool {
  @rest_of(pickup.battery) is some(rest)
    and rest.from <= pickup.at
    and pickup.can_follow(rest, @chargers)
}

// The batteries that could go in this scanner at that time.
pub fn Stock.available(self, scanner: ScannerId, at: Minute) -> List<Pickup> {
  claim every pickup in result { pickup.at == at and @can_give(pickup) }

  var found = List<Pickup>()
  for battery, supply in @supplies {
    delay = if supply.last_in is some(other) and other != scanner { turnaround } else { 0 }
    if supply.rest.from + delay > at { continue }
    minutes_charging = at - (supply.charging_from else at)
    charge = chargers.charge_after(supply.rest.charge, minutes_charging, @chargers.settings)
    found.push(Pickup { battery, at, charge })
  }

  found
}

// The battery leaves any charger at that time, and is out until it's due back.
pub fn Stock.hand_out(edit self, at: Minute, back: DueBack) {
  proved require at <= back.rest.from
  claim @rest_of(back.battery) == back.rest
  claim every other: BatteryId {
    other == back.battery or @rest_of(other) == (old self).rest_of(other)
  }

  claim @chargers.are_done_with(back.battery, at) and @chargers.are_cut_from(old @chargers)
  claim @chargers.slots.size == old @chargers.slots.size
    and @chargers.settings == old @chargers.settings

  // No charge is lost that another battery was counting on, or this one at an earlier time.
  claim every pickup: Pickup {
    if pickup.battery != back.battery or pickup.at <= at {
      pickup.survives(old @chargers, @chargers)
    }
  }

  _ = @supplies.swap_remove(back.battery)
  @chargers.release(back.battery, at)
  @due_back[back.battery] = back
}

// Batteries that come back join the queue for the chargers, and can go out again later.
pub fn Stock.take_back(edit self) {
  claim @has_only_booked(old self)
  claim every pickup: Pickup { pickup.survives(old @chargers, @chargers) }

  var requests = List<Request>()
  for battery, it in @due_back {
    @supplies[battery] = Supply { rest: it.rest, last_in: it.scanner }
    if it.rest.charge == 100 { continue }
    requests.push(Request {
      battery,
      charge: it.rest.charge,
      free_from: it.rest.from,
      priority: @priorities[battery],
    })
  }

  @due_back.clear()
  @book(requests)
}

// Whether the only news is of turns on the chargers, for batteries that are free by then.
pub spec fn Stock.has_only_booked(self, before: Stock) -> Bool {
  @chargers.slots.size == before.chargers.slots.size
    and @chargers.settings == before.chargers.settings
    and (every battery: BatteryId { @rest_of(battery) == before.rest_of(battery) })
    and every booking: Booking {
      if before.chargers.has(booking) {
        @chargers.has(booking)
      } else if @chargers.has(booking) {
        @rest_of(booking.battery) is some(rest) and rest.from <= booking.from
      }
    }
}
