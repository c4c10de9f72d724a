import ./chores { Chore }
import ./diagnosis { Diagnosis }
import ./fixtures { steady_board }
import ./planner { Schedule }
import ./rota { Now }
import ./starter
import ./units { Minute, Percent, hour }
import ./warehouse { Reading, Warehouse }

fn all_at(charge: Percent, take start: Warehouse) -> Warehouse {
  var site = start
  for id in 0..site.batteries.size { site.move(id, :ready, Reading { charge, at: 0 }) }
  site
}

fn schedule_at(site: Warehouse, minute: Minute) -> Schedule {
  planner.schedule(site, Diagnosis(site.runs, site.areas), Now { minute })
}

fn chores_before_six(site: Warehouse) -> List<Chore> {
  chores.upcoming(site, schedule_at(site, hour), hour).filter(chore => chore.at < 6 * hour)
}

test "batteries in Ready that can't last the shift are topped up for it" {
  site = all_at(each(79, 80, 95, 99), starter.numbered(6, 4, 4, 0))
  expect chores_before_six(site).map(chore => chore.kind) == List.filled(4, chores.Kind.plug_in)
  plan = schedule_at(site, hour).plan
  expect plan.assignments().map(relay => relay.legs.size) == [1, 1, 1, 1]
}

test "those that last it anyway are left alone" {
  expect chores_before_six(all_at(95, steady_board())).is_empty()
}
