// The lemmas that the claims on recording a handover need.
part of recording

// At the old drains, a battery that the handover doesn't touch runs low just when it did. So its
// scanner can only be worse off by losing a spare.
proof fn other_loans_at_the_old_drains(
  site: Warehouse,
  after: Warehouse,
  handover: Handover,
  now: Now,
) {
  require handover.battery < site.batteries.size and handover.is_on_board(site, after)
  claim if Diagnosis(site.runs, site.areas) returns diagnosis {
    if planner.schedule(site, diagnosis, now) returns earlier {
      if planner.schedule(after, diagnosis, now) returns expected {
        every id, battery in after.batteries {
          if battery.place is :in_use(loan) and id != handover.battery and loan.until > now.minute {
            can_only_lose_a_spare(earlier.plan, expected.plan, id, loan)
          }
        }
      }
    }
  }

  if Diagnosis(site.runs, site.areas) returns diagnosis {
    if planner.schedule(site, diagnosis, now) returns earlier {
      if planner.schedule(after, diagnosis, now) returns expected {
        prove every id, battery in after.batteries {
          if battery.place is :in_use(loan) and id != handover.battery and loan.until > now.minute {
            can_only_lose_a_spare(earlier.plan, expected.plan, id, loan)
          }
        } by {
          if battery.place is :in_use(loan) and id != handover.battery and loan.until > now.minute {
            prove site.batteries[id] == battery
            loan_at_the_same_drains(
              Basis { site, diagnosis, now: now.minute },
              Basis { site: after, diagnosis, now: now.minute },
              earlier.plan,
              expected.plan,
              id,
              loan,
            )
          }
        }
      }
    }
  }
}

spec fn can_only_lose_a_spare(first: Plan, second: Plan, id: BatteryId, loan: Loan) -> Bool {
  if keeps_its_spares(first, second, loan) {
    is_seen_through(second, id, loan) or not is_seen_through(first, id, loan)
  } else {
    first.relay_for(loan.scanner)?.legs.size != 1
  }
}

proof fn loan_at_the_same_drains(
  before: Basis,
  after: Basis,
  first: Plan,
  second: Plan,
  id: BatteryId,
  loan: Loan,
) {
  require before.has_every_loan(first) and after.has_every_loan(second)
  require identical(before.diagnosis, after.diagnosis) and before.now == after.now < loan.until
  require before.site.settings == after.site.settings
  require id < before.site.batteries.size and id < after.site.batteries.size
  require before.site.batteries[id] == after.site.batteries[id]
  require before.site.batteries[id].place == :in_use(loan)
  claim can_only_lose_a_spare(first, second, id, loan)

  if first.relay_for(loan.scanner) is some(a) and second.relay_for(loan.scanner) is some(b) {
    prove b.reach() >= b.legs[0].until
  }
}

proof fn other_loans_at_the_new_drains(
  site: Warehouse,
  after: Warehouse,
  handover: Handover,
  now: Now,
) {
  require handover.battery < site.batteries.size and handover.is_on_board(site, after)
  claim if plan_for(site, now) returns earlier {
    if plan_for(after, now) returns later {
      every id, battery in after.batteries {
        if battery.place is :in_use(loan) and id != handover.battery and loan.until > now.minute {
          stays_seen_through(earlier, later, id, loan)
        }
      }
    }
  }

  if plan_for(site, now) returns earlier {
    if plan_for(after, now) returns later {
      prove every id, battery in after.batteries {
        if battery.place is :in_use(loan) and id != handover.battery and loan.until > now.minute {
          stays_seen_through(earlier, later, id, loan)
        }
      } by {
        if battery.place is :in_use(loan) and id != handover.battery and loan.until > now.minute {
          prove site.batteries[id] == battery
          loan_in_both_plans(earlier, later, id, loan)
        }
      }
    }
  }
}

spec fn stays_seen_through(first: Plan, second: Plan, id: BatteryId, loan: Loan) -> Bool {
  if keeps_its_spares(first, second, loan) {
    is_seen_through(second, id, loan) or not is_seen_through(first, id, loan)
  }
}

proof fn loan_in_both_plans(first: Plan, second: Plan, id: BatteryId, loan: Loan) {
  require first.relay_for(loan.scanner)?.job.until == loan.until
  require second.relay_for(loan.scanner)?.job.until == loan.until
  require second.relay_for(loan.scanner)?.legs.first()?.battery == id
  claim stays_seen_through(first, second, id, loan)
}
