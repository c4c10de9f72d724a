// A new warehouse, with numbered equipment.
import ./units { Stamp }
import ./warehouse { Slots, Warehouse }

pub type Count = Int where 1 <= it <= 300, "Enter a number from 1 to 300."

// The batteries start full and ready, and the scanners all work in one area.
pub fn numbered(batteries: Count, scanners: Count, slots: Slots, now: Stamp) -> Warehouse {
  var site = Warehouse()
  site.set_slots(slots)
  site.add_area("Main floor")
  for number in 1..=batteries { site.add_battery("B-{number.zero_pad(2)}", 100, now) }
  for number in 1..=scanners { site.add_scanner("S-{number}", 0) }
  site
}
