// Each of these starts on the steady board, where a full battery runs low at 17:35.
import ./diagnosis { Diagnosis }
import ./fixtures { add_run, low_at, morning_loan, steady_board }
import ./parts { BatteryId, ScannerId }
import ./warehouse { Warehouse }

fn has_a_swap(site: Warehouse, battery: BatteryId, scanner: ScannerId) -> Bool {
  morning_loan(site, battery, scanner).legs.size > 1
}

fn is_anything_blamed(site: Warehouse) -> Bool {
  not Diagnosis(site.runs, site.areas).blamed().is_empty()
}

test "after one death, the battery and the scanner each get a swap, until that run is deleted" {
  var site = steady_board()
  add_run(edit site, 0, 0, 0, 400)
  (battery, scanner) = each((0, 1), (1, 0), (0, 0))
  expect "11:00" <= low_at(site, battery, scanner) <= "12:15"
  expect has_a_swap(site, battery, scanner)
  expect low_at(site, 1, 1) >= "16:30" and not is_anything_blamed(site)

  site.delete_run(copy site.runs[72])
  expect low_at(site, battery, scanner) == "17:35"
}

test "each is cleared by an ordinary run of its own, and not by one that's too short to count" {
  var site = steady_board()
  add_run(edit site, 0, 0, 0, 400)
  add_run(edit site, 1, 0, 40, 480)
  expect not has_a_swap(site, 2, 0) and low_at(site, 0, 1) <= "12:15"
  add_run(edit site, 0, 1, 99, 10)
  expect low_at(site, 0, 1) <= "12:15"
  add_run(edit site, 0, 1, 40, 480)
  expect not has_a_swap(site, 0, 1)
}

test "a battery or a scanner that keeps dying gets its swap in time, every time" {
  var worn = steady_board(), hungry = steady_board()
  for turn in 0..12 {
    add_run(edit worn, 0, turn % 3, 0, 400)
    expect low_at(worn, 0, (turn + 1) % 3) <= "12:40"
    add_run(edit hungry, turn % 6, 0, 0, 400)
    expect low_at(hungry, (turn + 1) % 6, 0) <= "12:40"
  }
}

test "a battery that's flat in minutes is planned so, and its scanner at three times the drain" {
  var site = steady_board()
  add_run(edit site, 0, 0, 0, each(32, 20))
  expect low_at(site, 0, 1) <= "06:40"
  expect "08:30" <= low_at(site, 1, 0) <= "10:00"
  expect low_at(site, 1, 1) >= "16:30" and not is_anything_blamed(site)
}

test "a run that drained a third more than was expected is fast" {
  var site = steady_board()
  add_run(edit site, 0, 0, 20, 480)
  expect "14:00" <= low_at(site, 0, 1) <= "15:15"
}

test "one that drained a little more isn't, and nor is a steep one of two minutes" {
  var site = steady_board()
  (back, minutes) = each((32, 480), (55, 2))
  add_run(edit site, 0, 0, back, minutes)
  expect low_at(site, 0, 1) >= "16:30" and low_at(site, 1, 0) >= "16:30"
}

test "a pair that goes flat in minutes has one verdict, and each half gets three times the drain" {
  var site = steady_board()
  site.add_battery("B-07", 100, 0)
  site.add_scanner("S-4", 0)
  for _ in 0..12 { add_run(edit site, 6, 3, 40, 480) }
  add_run(edit site, 6, 3, 0, 20)

  diagnosis = Diagnosis(site.runs, site.areas)
  expect diagnosis.verdict(:battery(6)) == diagnosis.verdict(:scanner(3))
  expect not is_anything_blamed(site)
  expect "08:30" <= low_at(site, 6, 1) <= "10:00" and "08:30" <= low_at(site, 1, 3) <= "10:00"
}
