// When the shifts are.
import json { Json }
import ./units { Minute, day, hour }

pub type TimeOfDay = Int where 0 <= it < day
pub type ShiftHours = Int where 1 <= it <= 12, "A shift lasts from 1 to 12 hours."
pub type ShiftsADay = Int where 1 <= it <= 4, "There are from 1 to 4 shifts a day."

// Shifts follow one another from `first_start`, which is in minutes after local midnight.
pub data Rota is Json {
  first_start: TimeOfDay = 6 * hour,
  hours: ShiftHours = 8,
  per_day: ShiftsADay = 2,
} where @hours * @per_day <= 24

pub data Shift { from: Minute, until: Minute }

// The time, and how many minutes the warehouse's clocks are ahead of UTC.
pub data Now { minute: Minute, utc_offset: Int = 0 }

pub fn Now.time_of_day(self) -> TimeOfDay { (@minute + @utc_offset).floor_mod(day) }

// The first moment after now at which the clocks show this time.
pub fn Now.next(self, time: TimeOfDay) -> Minute {
  claim @minute < result <= @minute + day

  @minute + (time - @time_of_day() - 1).floor_mod(day) + 1
}

// When the latest working day began.
fn Rota.opened(self, now: Now) -> Minute { now.next(@first_start) - day }

pub fn Rota.current_shift(self, now: Now) -> Shift? {
  claim if result is some(shift) { shift.from <= now.minute < shift.until }

  length = @hours * hour
  finished = (now.minute - @opened(now)) / length
  if finished >= @per_day { return none }
  from = @opened(now) + finished * length
  Shift { from, until: from + length }
}

pub fn Rota.next_shift(self, now: Now) -> Shift {
  claim now.minute < result.from < result.until

  closes = @opened(now) + @per_day * @hours * hour
  from = match @current_shift(now) {
    some(shift) if shift.until < closes => shift.until
    else => now.next(@first_start)
  }

  Shift { from, until: from + @hours * hour }
}

// The shift that's under way, if there is one, and then the next.
pub fn Rota.shifts_ahead(self, now: Now) -> List<Shift> {
  if @current_shift(now) is some(shift) { [shift, @next_shift(now)] } else { [@next_shift(now)] }
}

// The first moment, from this one on, at which someone is there to move a battery. That includes
// the last moment of a shift, when its batteries come back.
pub fn Rota.next_staffed(self, at: Now) -> Minute {
  claim result >= at.minute

  is_open = at.minute - @opened(at) <= @per_day * @hours * hour
  if is_open { at.minute } else { at.next(@first_start) }
}
