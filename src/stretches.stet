// Follows a student's stretches outward from their runs.
//
// A stretch is their `absent` days, excused or not, with no day between them on which they came to
// school. `status_on` gives a day's status, which is none if they had no class. It reads the store,
// so it's asked only about days that could link a run to something else.
import time { DayNumber }
import ./rollup { Status }
import ./runs { are_apart, Span }

// Whether the student came to school on a day that's after `earlier` and before `later`.
fn came_between(earlier: DayNumber, later: DayNumber, status_on: fn(DayNumber) -> Status?) -> Bool {
  for day in earlier + 1..later {
    if status_on(day) is some(:present | :tardy | :half_day) { return true }
  }

  false
}

// Makes one run of those that have days in the same stretch, and returns the runs in order.
pub fn join(found: [Span], status_on: fn(DayNumber) -> Status?) -> List<Span> {
  var joined = List<Span>()
  for run in found.sorted_by(each => each.first) {
    if edit joined.last() is some(latest) and not came_between(latest.last, run.first, status_on) {
      latest = latest.joined(run)
    } else {
      joined.push(run)
    }
  }

  joined
}

// Returns the days outside the run, but inside `within`, of the stretches that it begins and ends
// in.
pub fn days_around(
  run: Span,
  within: Span,
  status_on: fn(DayNumber) -> Status?,
) -> List<DayNumber> {
  var days = List<DayNumber>()
  for day in reverse within.first..run.first {
    status = status_on(day) else continue
    if status is not :absent { break }

    days.push(day)
  }

  for day in run.last + 1..within.last + 1 {
    status = status_on(day) else continue
    if status is not :absent { break }

    days.push(day)
  }

  days
}
