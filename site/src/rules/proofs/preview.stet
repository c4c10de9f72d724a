// The lemmas that the claims on recording a handover need.
part of preview

// At the old drains, a battery that the handover doesn't touch runs low just when it did. So its
// scanner can only be worse off by losing a spare.
proof fn other_loans_at_the_old_drains(
  site: Warehouse,
  after: Warehouse,
  handover: Handover,
  now: Now,
) {
  require handover.battery < site.batteries.size and handover.is_on_board(site, after)
  claim if Diagnosis(site.runs, site.areas) returns diagnosis {
    if planner.schedule(site, diagnosis, now) returns earlier {
      if planner.schedule(after, diagnosis, now) returns expected {
        every id, battery in after.batteries {
          if battery.place is :in_use(loan) and id != handover.battery and loan.until > now.minute {
            if keeps_its_spares(earlier.plan, expected.plan, loan) {
              is_seen_through(expected.plan, id, loan)
                or not is_seen_through(earlier.plan, id, loan)
            } else {
              earlier.plan.relay_for(loan.scanner)?.legs.size != 1
            }
          }
        }
      }
    }
  }
}

proof fn other_loans_at_the_new_drains(
  site: Warehouse,
  after: Warehouse,
  handover: Handover,
  now: Now,
) {
  require handover.battery < site.batteries.size and handover.is_on_board(site, after)
  claim if plan_for(site, now) returns earlier {
    if plan_for(after, now) returns later {
      every id, battery in after.batteries {
        if battery.place is :in_use(loan)
            and id != handover.battery
            and loan.until > now.minute
            and keeps_its_spares(earlier, later, loan) {
          is_seen_through(later, id, loan) or not is_seen_through(earlier, id, loan)
        }
      }
    }
  }
}
