// The batteries that a plan can still draw on, and the charge that each will have.
import ./chargers { Chargers, Priority, Request }
import ./parts { Battery, BatteryId, ScannerId }
import ./rota { Now }
import ./units { Minute, Percent }
import ./warehouse { Settings, Warehouse }

// A battery in Ready is topped up if it has less than this.
const top_up_below = 80

// A battery that comes back can stay in its scanner, but isn't counted on for another for this many
// minutes.
const turnaround = 15

data Supply {
  charge: Percent,
  free_from: Minute,
  charging_from: Minute? = none,
  last_in: ScannerId? = none,
}

pub type Stock {
  supplies: Map<BatteryId, Supply>,
  pub readonly chargers: Chargers,
  priorities: List<Priority>,
  settings: Settings,
}

// It starts with the batteries that are at the desk. `priorities` has one for each battery.
pub fn Stock.new(site: Warehouse, take priorities: List<Priority>, now: Now) -> Stock {
  var supplies = Map<BatteryId, Supply>(), seated = List<Request>(), waiting = List<Request>()
  for id, battery in site.batteries {
    if battery.place is not (:waiting | :charging | :ready) { continue }
    charging_from: Minute? = if battery.place is :charging { battery.since } else { none }
    supplies[id] = Supply { charge: battery.charge, free_from: now.minute, charging_from }
    request = Request {
      battery: id,
      charge: battery.charge,
      free_from: now.minute,
      priority: priorities[id],
    }

    if charging_from is some(since) { seated.push(Request { ..request, free_from: since }) }
    if wants_charger(battery) { waiting.push(request) }
  }

  chargers = Chargers(site.slots, seated, site.settings, now)
  var stock = Stock { supplies, chargers, priorities, settings: site.settings }
  stock.book(waiting)
  stock
}

fn wants_charger(battery: Battery) -> Bool {
  match battery.place {
    :waiting => battery.charge < 100
    :ready => battery.charge < top_up_below
    else => false
  }
}

fn Stock.book(edit self, take requests: List<Request>) {
  for booking in @chargers.book_all(requests) {
    @supplies[booking.battery].charging_from = booking.from
  }
}

// The batteries that could go in this scanner at that time, each with its charge.
pub fn Stock.available(self, scanner: ScannerId, at: Minute) -> List<(BatteryId, Percent)> {
  var found = List<(BatteryId, Percent)>()
  for id, supply in @supplies {
    delay = if supply.last_in is some(other) and other != scanner { turnaround } else { 0 }
    if supply.free_from + delay > at { continue }
    minutes_charging = at - (supply.charging_from else at)
    found.push((id, chargers.charge_after(supply.charge, minutes_charging, @settings)))
  }

  found
}

pub fn Stock.hand_out(edit self, battery: BatteryId, at: Minute) {
  _ = @supplies.swap_remove(battery)
  @chargers.release(battery, at)
}

pub data Return { battery: BatteryId, scanner: ScannerId, charge: Percent, at: Minute }

// Batteries that come back join the queue for the chargers, and can go out again later.
pub fn Stock.take_back(edit self, returns: [Return]) {
  for it in returns {
    @supplies[it.battery] = Supply { charge: it.charge, free_from: it.at, last_in: it.scanner }
  }

  @book(returns.filter(it => it.charge < 100).map(it => {
    Request {
      battery: it.battery,
      charge: it.charge,
      free_from: it.at,
      priority: @priorities[it.battery],
    }
  }))
}
