// What ties a plan's charges and times to the warehouse, the forecast and the charger timetable.
// None of this runs. The planner is proved to keep to it.
import ./chargers { Booking, Chargers }
import ./forecast
import ./diagnosis { Diagnosis }
import ./parts { BatteryId }
import ./plan { Job, Leg, Plan, Relay, Stay }
import ./stock { Pickup, Rest }
import ./units { Minute, Percent }
import ./warehouse { Warehouse }

// What a plan is made from.
pub data Basis { site: Warehouse, diagnosis: Diagnosis, now: Minute }

pub spec fn Basis.accounts_for(self, relays: [Relay], chargers: Chargers) -> Bool {
  every i, relay in relays {
    every leg in relay.legs {
      @accounts_for_leg(relay.job, leg, last_stay(relays, i, leg.battery), chargers)
    }
  }
}

// The battery is either out already, or is sent with the charge that it was left with and what a
// charger has added, and is timed from that.
pub spec fn Basis.accounts_for_leg(
  self,
  job: Job,
  leg: Leg,
  previous: Stay?,
  chargers: Chargers,
) -> Bool {
  opaque
  (@is_on_loan(job, leg) and previous is none)
    or (@is_forecast(job, leg, leg.charge, leg.from) and any rest: Rest {
      @is_rest(leg.battery, previous, rest) and pickup_for(leg).can_follow(rest, chargers)
    })
}

// A battery that's in Suspect, or retired, is given neither a scanner nor a charger.
pub spec fn Basis.leaves_out_suspects(self, plan: Plan, chargers: Chargers) -> Bool {
  (every relay in plan.relays {
    every leg in relay.legs { is_in_service(@site, leg.battery) }
  })
    and every turn: Booking {
      if chargers.has(turn) { is_in_service(@site, turn.battery) }
    }
}

pub spec fn is_in_service(site: Warehouse, id: BatteryId) -> Bool {
  site.batteries.get(id) is some(battery) and battery.place is not (:suspect | :retired)
}

// Every loan that's still running is its scanner's first relay.
pub spec fn Basis.has_every_loan(self, plan: Plan) -> Bool {
  every id, battery in @site.batteries {
    if battery.place is :in_use(loan) and loan.until > @now {
      plan.relay_for(loan.scanner) is some(relay) and @is_loan_of(relay, id)
    }
  }
}

pub spec fn Basis.is_loan_of(self, relay: Relay, battery: BatteryId) -> Bool {
  relay.legs.first() is some(leg) and leg.battery == battery and @is_on_loan(relay.job, leg)
}

// Whether the leg's battery is out on this job already. It's timed from its last reading.
pub spec fn Basis.is_on_loan(self, job: Job, leg: Leg) -> Bool {
  battery = @site.batteries.get(leg.battery) else return false
  battery.place is :in_use(loan)
    and job == Job { scanner: loan.scanner, area: loan.area, from: @now, until: loan.until }
    and leg.from == @now
    and @is_forecast(job, leg, battery.charge, battery.since)
    and @is_charge_now(leg.battery, leg.charge)
}

// Whether the leg runs low just when the forecast says, for a battery that had this charge then.
pub spec fn Basis.is_forecast(self, job: Job, leg: Leg, charge: Percent, at: Minute) -> Bool {
  @is_low_at(job, leg.battery, charge, at, leg.from, leg.runs_low)
}

pub spec fn Basis.is_low_at(
  self,
  job: Job,
  battery: BatteryId,
  charge: Percent,
  at: Minute,
  from: Minute,
  runs_low: Minute,
) -> Bool {
  opaque
  runs_low == max(
    from,
    forecast.runs_low(@diagnosis, job.setup(battery), charge, at, @site.settings.reserve),
  )
}

pub spec fn Basis.is_charge_now(self, id: BatteryId, charge: Percent) -> Bool {
  opaque
  id < @site.batteries.size and charge == forecast.charge_now(@site, @diagnosis, id, @now)
}

pub spec fn pickup_for(leg: Leg) -> Pickup {
  Pickup { battery: leg.battery, at: leg.from, charge: leg.charge }
}

// Whether that's how the battery is left by its previous stay, or else how it is now. One that's
// set aside has no rest, and nor has one on a loan that isn't in the plan.
pub spec fn Basis.is_rest(self, id: BatteryId, previous: Stay?, rest: Rest) -> Bool {
  opaque
  if previous is some(stay) { return is_left_after(@diagnosis, stay.job, stay.leg, rest) }
  battery = @site.batteries.get(id) else return false
  if battery.place is :in_use(loan) {
    return loan.until <= @now and rest.from == @now and @is_charge_now(id, rest.charge)
  }

  stock.rest_at_desk(battery, @now) == rest
}

pub spec fn is_left_after(diagnosis: Diagnosis, job: Job, leg: Leg, rest: Rest) -> Bool {
  opaque
  rest.from == leg.until
    and rest.charge
      == forecast.charge_left(diagnosis, job.setup(leg.battery), leg.charge, leg.minutes())
}

// The battery's last stay among this many of the first relays.
pub spec fn last_stay(relays: [Relay], count: Size, battery: BatteryId) -> Stay? {
  require count <= relays.size
  claim (result is none) == every i in 0..count { not relays[i].uses(battery) }

  if count == 0 { return none }
  relay = relays[count - 1]
  if relay.legs.first_where(it => it.battery == battery) is some(leg) {
    return Stay { job: relay.job, leg }
  }

  last_stay(relays, count - 1, battery)
}

// At every minute of an assignment, the picker has a battery that the forecast says is still above
// its reserve. This doesn't rest on the time that the planner wrote in the leg.
pub proof fn the_forecast_sees_every_picker_through(
  basis: Basis,
  made: Plan,
  chargers: Chargers,
  relay: Relay,
  minute: Minute,
) {
  require basis.accounts_for(made.relays, chargers)
  require made.assignments().has(relay) and relay.job.from <= minute < relay.job.until
  claim any leg in relay.legs {
    leg.from <= minute < leg.until and minute < basis.forecast_for(relay.job, leg)
  }

  // Some leg covers the minute, and that leg's time is accounted for.
  plan.no_picker_is_stranded(made, relay, minute)
  if made.relays.find(relay) is some(i)
      and relay.legs.find_where(it => it.from <= minute < it.until) is some(number) {
    leg = made.relays[i].legs[number]
    prove basis.accounts_for_leg(relay.job, leg, last_stay(made.relays, i, leg.battery), chargers)
  }
}

spec fn Basis.forecast_for(self, job: Job, leg: Leg) -> Minute {
  (charge, at) = match @site.batteries.get(leg.battery) {
    some(battery) if @is_on_loan(job, leg) => (battery.charge, battery.since)
    else => (leg.charge, leg.from)
  }

  forecast.runs_low(@diagnosis, job.setup(leg.battery), charge, at, @site.settings.reserve)
}
