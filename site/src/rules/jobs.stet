// Which scanners need power, and when.
import ./plan { Job }
import ./rota { Shift }
import ./units { Minute }
import ./warehouse { Warehouse }

// Batteries go out up to this many minutes before a shift, and not for less of one than this.
pub const changeover = 30

// The part of a shift for which each working scanner has no battery yet.
pub fn open_in(site: Warehouse, shift: Shift, now: Minute) -> List<Job> {
  var jobs = List<Job>()
  for id, scanner in site.scanners {
    lent_until = site.loan_to(id)?.until else now
    from = max(max(now, shift.from), lent_until)
    if scanner.duty == :working and shift.until - from >= changeover {
      jobs.push(Job { scanner: id, area: scanner.area, from, until: shift.until })
    }
  }

  jobs
}
