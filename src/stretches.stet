// Follows a student's stretches outward from their runs.
//
// A stretch is their `absent` days, excused or not, with no day between them on which they came to
// school. `status_on` gives a day's status, which is none if they had no class. It reads the store,
// so it's asked only about days that could link a run to something else.
import time { DayNumber }
import ./rollup { DayStatus }
import ./runs { is_in_any, Span }

// Whether the student came to school on a day that's after `earlier` and before `later`.
pub spec fn came_between(earlier: Int, later: Int, status_on: fn(DayNumber) -> DayStatus?) -> Bool {
  any day: DayNumber {
    earlier < day < later and status_on(day) is some(status) and status is not :absent
  }
}

pub spec fn are_parted(a: Span, b: Span, status_on: fn(DayNumber) -> DayStatus?) -> Bool {
  came_between(a.last, b.first, status_on) or came_between(b.last, a.first, status_on)
}

// Whether the spans are in order, and the student came to school between every two.
pub spec fn are_all_parted(spans: [Span], status_on: fn(DayNumber) -> DayStatus?) -> Bool {
  every i in 0..spans.size {
    every j in 0..i { came_between(spans[j].last, spans[i].first, status_on) }
  }
}

// Whether the student was absent that day, and didn't come to school between it and the run.
pub spec fn adjoins(day: DayNumber, run: Span, status_on: fn(DayNumber) -> DayStatus?) -> Bool {
  status_on(day) is some(:absent)
    and not came_between(day, run.first, status_on)
    and not came_between(run.last, day, status_on)
}

// Whether the span begins or ends on the day, or has it though the student came to school. So
// joining two spans along a stretch reaches no new day.
pub spec fn reaches(span: Span, day: DayNumber, status_on: fn(DayNumber) -> DayStatus?) -> Bool {
  day == span.first
    or day == span.last
    or (span.has(day) and status_on(day) is some(status) and status is not :absent)
}

pub spec fn reach_only(
  spans: [Span],
  parts: [Span],
  status_on: fn(DayNumber) -> DayStatus?,
) -> Bool {
  opaque
  every span in spans {
    every day: DayNumber {
      if reaches(span, day, status_on) { is_in_any(day, parts) }
    }
  }
}

fn came_back(earlier: DayNumber, later: DayNumber, status_on: fn(DayNumber) -> DayStatus?) -> Bool {
  claim result == came_between(earlier, later, status_on)

  for day in earlier + 1..later {
    if status_on(day) is some(:present | :tardy | :half_day) { return true }
  }

  false
}

// Makes one run of those that have days in the same stretch, and returns the runs in order.
pub fn join(found: [Span], status_on: fn(DayNumber) -> DayStatus?) -> List<Span> {
  claim are_all_parted(result, status_on)
  claim every run in found {
    any whole in result { whole.covers(run) }
  }

  claim every whole in result {
    any run in found { run.last == whole.last }
  }

  claim reach_only(result, found, status_on)

  in_order = found.sorted_by(run => run.first)
  var joined = List<Span>()
  for at, run in in_order {
    invariant are_all_parted(joined, status_on)
    invariant every whole in joined {
      every later in in_order[at..] { whole.first <= later.first }
    }

    invariant every earlier in in_order[..at] {
      any whole in joined { whole.covers(earlier) }
    }

    if edit joined.last() is some(latest) and not came_back(latest.last, run.first, status_on) {
      latest = latest.joined(run)
    } else {
      joined.push(run)
    }
  }

  joined
}

// Returns the days outside the run, but inside `within`, of the stretches that it begins and ends
// in.
pub fn days_around(
  run: Span,
  within: Span,
  status_on: fn(DayNumber) -> DayStatus?,
) -> List<DayNumber> {
  claim every day in result { adjoins(day, run, status_on) }
  claim every day: DayNumber {
    if within.has(day) and not run.has(day) and adjoins(day, run, status_on) { result.has(day) }
  }

  var days = List<DayNumber>()
  for day in reverse within.first..run.first {
    invariant not came_between(day - 1, run.first, status_on)
    invariant every seen: DayNumber {
      if day <= seen < run.first and status_on(seen) is some(:absent) { days.has(seen) }
    }

    status = status_on(day) else continue
    if status is not :absent { break }

    days.push(day)
  }

  for day in run.last + 1..within.last + 1 {
    invariant not came_between(run.last, day, status_on)
    invariant every seen: DayNumber {
      if within.first <= seen < day and not run.has(seen) and adjoins(seen, run, status_on) {
        days.has(seen)
      }
    }

    status = status_on(day) else continue
    if status is not :absent { break }

    days.push(day)
  }

  days
}
