// The lemmas that the planner's claims need.
part of planner

// A scanner has one loan, so that's the first relay that's found for it.
proof fn loans_come_first(planner: Planner, loans: [Relay]) {
  require planner.are_loans(loans, planner.site.batteries.size)
    and planner.plan.relays.size == loans.size
  require every i, made in planner.plan.relays {
    made.job == loans[i].job and made.legs.first() == loans[i].legs[0]
  }

  claim planner.basis().has_every_loan(planner.plan)
}

// Committing a relay leaves every leg and every battery's rest accounted for.
proof fn accounts_carry_over(planner: Planner, relay: Relay, after: Stock, relays: [Relay]) {
  require planner.can_run(relay)
    and has_sent_out(planner.stock, after, relay.job, relay.legs, planner.diagnosis)
  require relays == planner.plan.relays + [relay]
  claim planner.basis().accounts_for(relays, after.chargers)
  claim knows_every_rest(planner.basis(), relays, after)

  prove every i, it in relays {
    every leg in it.legs {
      planner.basis()
        .accounts_for_leg(it.job, leg, promises.last_stay(relays, i, leg.battery), after.chargers)
    }
  } by {
    leg_is_accounted_for(planner, relay, after, relays, i, leg)
  }

  prove every id: BatteryId {
    if after.rest_of(id) is some(rest) {
      planner.basis().is_rest(id, promises.last_stay(relays, relays.size, id), rest)
    }
  } by {
    rest_is_accounted_for(planner, relay, after, relays, id)
  }
}

proof fn leg_is_accounted_for(
  planner: Planner,
  relay: Relay,
  after: Stock,
  relays: [Relay],
  i: Size,
  leg: Leg,
) {
  require planner.can_run(relay)
    and has_sent_out(planner.stock, after, relay.job, relay.legs, planner.diagnosis)
  require relays == planner.plan.relays + [relay] and i < relays.size and relays[i].legs.has(leg)
  claim planner.basis().accounts_for_leg(
    relays[i].job,
    leg,
    promises.last_stay(relays, i, leg.battery),
    after.chargers,
  )

  previous = promises.last_stay(planner.plan.relays, i, leg.battery)
  same_last_stay(planner.plan.relays, relays, i, leg.battery)
  if i < planner.plan.relays.size {
    prove planner.plan.relays[i] == relays[i]
    prove planner.basis().accounts_for_leg(relays[i].job, leg, previous, planner.stock.chargers)
    prove every other in relay.legs { other.battery != leg.battery or leg.from <= other.from }
  } else {
    if planner.stock.rest_of(leg.battery) is some(rest) {
      prove planner.can_send(relay.job, leg)
        and planner.basis().is_rest(leg.battery, previous, rest)
    } else {
      // A battery that the stock hasn't been told of is out on this job already.
      prove planner.basis().is_on_loan(relay.job, leg) and previous is none
    }

    // Either way, the leg was accounted for by the timetable as it stood.
    prove planner.basis().accounts_for_leg(relay.job, leg, previous, planner.stock.chargers)

    // It's this battery's only leg in the relay, so no other has cut its turn short.
    prove every other in relay.legs { other.battery != leg.battery or leg == other }
  }
}

proof fn rest_is_accounted_for(
  planner: Planner,
  relay: Relay,
  after: Stock,
  relays: [Relay],
  id: BatteryId,
) {
  require has_sent_out(planner.stock, after, relay.job, relay.legs, planner.diagnosis)
  require relays == planner.plan.relays + [relay]
  claim if after.rest_of(id) is some(rest) {
    planner.basis().is_rest(id, promises.last_stay(relays, relays.size, id), rest)
  }

  same_last_stay(planner.plan.relays, relays, planner.plan.relays.size, id)
  prove relays[relays.size - 1] == relay
  if relay.legs.first_where(it => it.battery == id) is some(leg) {
    prove after.rest_of(id) is some(rest)
      and promises.is_left_after(planner.diagnosis, relay.job, leg, rest)
  } else {
    prove promises.last_stay(relays, relays.size, id)
      == promises.last_stay(planner.plan.relays, planner.plan.relays.size, id)
    prove after.rest_of(id) == planner.stock.rest_of(id)
  }
}

proof fn same_last_stay(relays: [Relay], more: [Relay], count: Size, battery: BatteryId) {
  require more.starts_with(relays) and count <= relays.size
  claim promises.last_stay(more, count, battery) == promises.last_stay(relays, count, battery)

  if count > 0 { same_last_stay(relays, more, count - 1, battery) }
}

// A change to the timetable does no harm if it leaves each leg the turn that it was counting on.
proof fn still_accounts_for(basis: Basis, relays: [Relay], before: Chargers, after: Chargers) {
  require basis.accounts_for(relays, before)
  require every pickup: Pickup { pickup.survives(before, after) }
  claim basis.accounts_for(relays, after)
}
