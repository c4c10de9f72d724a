// The practice warehouse, on a Monday morning with a week of history behind it.
import random
import ../rules/parts { AreaId, BatteryId, Loan, Place }
import ../rules/units { Minute, Percent, day, hour }
import ../rules/warehouse { Reading, Warehouse }
import ./truth

// The days are counted from 1970, and this one is a Monday.
const monday = 20_829 * day
pub const opening_time = monday + 9 * hour + 10

const battery_count = 20

const areas: List<(Text, Bool)> = [
  ("Dry goods", false),
  ("Loading dock", false),
  ("Mezzanine", false),
  ("Freezer", true),
  ("Chiller", true),
]

const scanner_areas: List<AreaId> = [0, 0, 1, 1, 2, 2, 3, 4]

// One picker has always kept B-09 for S-6, so that pair has never been apart.
const kept_battery = 8
const keeper = 5

pub fn warehouse() -> Warehouse {
  var site = Warehouse()
  for (name, is_cold) in areas { site.add_area(name, is_cold: is_cold) }
  for id, area in scanner_areas { site.add_scanner("S-{id + 1}", area) }
  for id in 0..battery_count {
    site.add_battery("B-{(id + 1).zero_pad(2)}", 100, monday - 8 * day)
  }

  for days_ago in reverse 1..=7 {
    for start in [6, 14] {
      work_past_shift(edit site, monday - days_ago * day + start * hour)
    }
  }

  start_monday(edit site)
  site
}

// Before there was a board, pickers took whichever battery came to hand.
fn work_past_shift(edit site: Warehouse, start: Minute) {
  var rng = random.new(start)
  var pool = List.filled_by(battery_count, id => BatteryId(id)).filter(id => id != kept_battery)
  rng.shuffle(edit pool)

  // Pickers sometimes trade areas, but S-8 has never left the chiller.
  var worked = copy scanner_areas
  worked.swap(rng.below(7), rng.below(7))
  worked.swap(6, rng.below(7))

  for scanner, area in worked {
    battery = if scanner == keeper { kept_battery } else { pool[scanner] }
    loan = Loan { scanner, area, until: start + 8 * hour }
    site.move(battery, :in_use(loan), Reading { charge: 100 - rng.below(4), at: start })
    site.move(battery, :waiting, truth.read_gauge(site, battery, loan.until))
  }
}

// Where the batteries that aren't in scanners are, with their charge and how many minutes ago they
// were put there.
const at_the_desk: List<(BatteryId, Place, Percent, Int)> = [
  (1, :ready, 100, 170),
  (6, :ready, 100, 95),
  (12, :ready, 100, 60),
  (14, :ready, 100, 45),
  (19, :ready, 92, 20),
  (2, :charging, 34, 125),
  (10, :charging, 28, 60),
  (15, :charging, 12, 45),
  (16, :charging, 37, 20),
  (5, :waiting, 41, 670),
  (18, :waiting, 16, 670),
  (17, :suspect, 0, 670),
]

const in_scanners: List<BatteryId> = [0, 4, 3, 7, 9, kept_battery, 11, 13]

fn start_monday(edit site: Warehouse) {
  for scanner, battery in in_scanners {
    loan = Loan { scanner, area: scanner_areas[scanner], until: monday + 14 * hour }

    // The keeper came in late. A swap before the end of the shift would split the pair by itself.
    at = monday + (if scanner == keeper { 7 * hour + 20 } else { 6 * hour })
    site.move(battery, :in_use(loan), Reading { charge: 100, at })
  }

  for (battery, place, charge, minutes_ago) in at_the_desk {
    site.move(battery, place, Reading { charge, at: opening_time - minutes_ago })
  }
}
