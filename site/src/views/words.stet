// How times, places and verdicts are put into words.
import locale
import time
import ../desk
import ../rules/columns { Column }
import ../rules/going_out { Shelf }
import ../rules/parts { Part }
import ../rules/plan { Relay }
import ../rules/precautions { Precaution }
import ../rules/rota { Shift, TimeOfDay }
import ../rules/units { Minute, day, hour }
import ../rules/verdicts { Verdict }
import ../rules/warehouse { Refusal }

// Minutes since 1970 as the warehouse's clocks count them.
fn local(minute: Minute) -> Int { minute + desk.utc_offset(minute) }

pub fn date_of(minute: Minute) -> time.Date { time.date(Moment.from_seconds(local(minute) * 60)) }

pub fn time_of_day(minutes: Int) -> Text {
  "{(minutes.floor_mod(day) / hour).zero_pad(2)}:{minutes.floor_mod(hour).zero_pad(2)}"
}

pub fn clock(minute: Minute) -> Text { time_of_day(local(minute)) }

pub fn day_and_clock(minute: Minute) -> Text {
  "{locale.weekday_name(date_of(minute).weekday(), short: true)} {clock(minute)}"
}

// Such as "2027-01-11 14:00".
pub fn date_and_clock(minute: Minute) -> Text { "{date_of(minute)} {clock(minute)}" }

// The day is left out if it's today.
pub fn when(minute: Minute) -> Text {
  if date_of(minute) == date_of(desk.now.minute) { clock(minute) } else { day_and_clock(minute) }
}

// Such as "at 10:35", or "now" if that has come.
pub fn due(minute: Minute) -> Text {
  if minute <= desk.now.minute { "now" } else { "at {when(minute)}" }
}

pub fn duration(minutes: Int) -> Text {
  if minutes < hour { return "{minutes} min" }
  if minutes % hour == 0 {
    "{minutes / hour} h"
  } else {
    "{minutes / hour} h {(minutes % hour).zero_pad(2)}"
  }
}

pub fn name(part: Part) -> Text { desk.site.name_of(part) }

pub fn shift_title(shift: Shift) -> Str {
  if shift.from <= desk.now.minute { "This shift" } else { "Next shift" }
}

// Such as "B-09 is worn".
pub fn fault(part: Part) -> Text {
  "{name(part)} is {verdict_label(:blamed, part).lower_ascii()}"
}

// Such as "B-09 or S-6?".
pub fn question(suspects: [Part]) -> Text {
  if suspects.size == 1 { return "Is {name(suspects[0])} at fault?" }
  "{locale.list(suspects.map(name), list_type: :disjunction)}?"
}

pub fn rate(drain: F64) -> Text { "{drain.to_fixed(1)}% an hour" }

pub fn extra_percent(factor: F64) -> Int {
  ((factor - 1.0) * 100.0).round().to_int_clamped(-100, 99_999)
}

// A factor of 1.4 is "+40%".
pub fn extra(factor: F64) -> Text {
  percent = extra_percent(factor)
  if percent > 0 { "+{percent}%" } else if percent < 0 { "−{-percent}%" } else { "0%" }
}

pub fn times(factor: F64) -> Text { "{factor.to_fixed(1)}×" }

pub fn precaution(taken: Precaution) -> Text {
  (battery, scanner) =
    (name(:battery(taken.run.setup.battery)), name(:scanner(taken.run.setup.scanner)))
  "Fast run: {battery} in {scanner}. Allowing {times(taken.times)} the drain."
}

// Such as "B-07 at 11:05 and B-12 at 13:30".
pub fn swaps(relay: Relay) -> Text {
  locale.list(relay.legs[1..].map(leg => "{name(:battery(leg.battery))} {due(leg.from)}"))
}

// Such as "7 of 8 scanners covered, with 2 swaps".
pub fn coverage(relays: [Relay]) -> Text {
  if relays.is_empty() { return "No scanner needs a battery" }
  scanners = Set.of(relays.map(it => it.job.scanner)).size
  short = Set.of(relays.filter(it => not it.is_complete()).map(it => it.job.scanner)).size
  swap_count = relays.sum(it => max(0, it.legs.size - 1))
  planned = if swap_count == 0 { "no swaps" } else { swap_count.with_noun("swap", "swaps") }
  "{scanners - short} of {scanners.with_noun("scanner", "scanners")} covered, with {planned}"
}

pub table column_word(column: Column) -> Str {
  :charging => "Charging"
  :waiting  => "Waiting"
  :ready    => "Ready"
  :in_use   => "In use"
  :suspect  => "Suspect"
}

pub table shelf_word(shelf: Shelf) -> Str {
  :charging => "Charging"
  :waiting  => "Waiting"
  :ready    => "Ready"
  :suspect  => "Suspect"
}

pub table verdict_label(verdict: Verdict, part: Part) -> Str {
  :untested | _                            => "Untested"
  :sound    | _                            => "No fault found"
  :unsure   | _                            => "Unsure"
  :blamed   | :battery(_)                  => "Worn"
  :blamed   | :scanner(_) or :former(_, _) => "Hungry"
  :blamed   | :area(_)                     => "Draining"
}

pub table refusal(reason: Refusal) -> Str {
  :chargers_full       => "Every charger slot is taken. Free one first, or let this battery wait."
  :scanner_taken       => "That scanner already has a battery."
  :battery_taken       => "That battery is chosen for more than one scanner."
  :battery_elsewhere   => "That battery isn't where the sheet has it."
  :slots_in_use        => "More batteries than that are charging. Take some off first."
  :charge_rose         => "A battery can't come back with more charge than it went out with."
  :name_blank          => "Enter a name."
  :name_taken          => "That name is already in use."
  :scanner_is_out      => "Take its battery back before you retire it."
  :repair_with_battery => "There's a battery in this scanner. Take that back first."
  :unknown_part        => "That scanner or area isn't in this warehouse."
  :time_passed         => "The time that it's needed until has passed."
  :falls_short         => "A scanner would run low with no spare."
  :out_of_date         => "Another tab has changed the board, so that wasn't recorded. Try it again."
}

// Converts between minutes after midnight and the value of a time field.
pub fn as_time(minutes: TimeOfDay) -> time.TimeOfDay {
  time.TimeOfDay.from_ms_since_midnight(minutes * 60_000)
}

pub fn from_time(field: time.TimeOfDay) -> TimeOfDay { field.hour * hour + field.minute }
