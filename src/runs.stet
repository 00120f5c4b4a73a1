// Finds a student's runs of absences.
//
// Each unexcused day ends a window of school days. If that window holds too many unexcused days,
// they're all in one run, and windows that share an unexcused day are in the same run. Other
// windows needn't be tested, since each holds no more than the one that ends on its last unexcused
// day.
import time { DayNumber }

// The days from `first` to `last`, including both.
pub data Span { first: DayNumber, last: DayNumber } where first <= last

pub fn Span.has(self, day: DayNumber) -> Bool { @first <= day <= @last }
pub fn Span.covers(self, other: Span) -> Bool { @first <= other.first and other.last <= @last }
pub fn Span.overlaps(self, other: Span) -> Bool { @first <= other.last and other.first <= @last }

// The claims about alerts share these three tests with the code, so this ties them to single days.
pub proof fn spans_are_their_days(a: Span, b: Span, day: DayNumber) {
  claim a.has(day) == (day >= a.first and day <= a.last)
  claim if a.has(day) and b.has(day) { a.overlaps(b) }
  claim if a.overlaps(b) { a.has(b.first) or b.has(a.first) }
  claim a.covers(b) == (a.has(b.first) and a.has(b.last))
}

pub fn Span.joined(self, other: Span) -> Span {
  Span { first: min(@first, other.first), last: max(@last, other.last) }
}

// An unexcused day, with the first day of the window that it ends, and how many unexcused days in
// that window are too many.
pub data Absence { day: DayNumber, window_start: DayNumber, too_many: Int }
  where window_start <= day

fn Absence.window(self) -> Span { Span { first: @window_start, last: @day } }

pub spec fn is_in_window(absence: Absence, end: Absence) -> Bool {
  end.window_start <= absence.day <= end.day
}

pub spec fn ends_full_window(end: Absence, absences: [Absence]) -> Bool {
  absences.count(absence => is_in_window(absence, end)) >= end.too_many
}

// If the window that `end` ends holds too many absences, returns the span from the first to the
// last.
fn full_window(end: Absence, absences: [Absence]) -> Span? {
  claim (result is not none) == ends_full_window(end, absences)
  claim if result is some(span) {
    span.last == end.day
      and (span.first == end.day or absences.any(absence => absence.day == span.first))
      and every absence in absences { span.has(absence.day) == is_in_window(absence, end) }
  }

  window = end.window()
  if absences.count(absence => window.has(absence.day)) < end.too_many { return none }

  var first = end.day
  for absence in absences {
    if window.has(absence.day) { first = min(first, absence.day) }
  }

  Span { first, last: end.day }
}

pub spec fn are_apart(spans: [Span]) -> Bool {
  every i in 0..spans.size {
    every j in 0..i { not spans[i].overlaps(spans[j]) }
  }
}

pub spec fn is_in_any(day: DayNumber, spans: [Span]) -> Bool {
  any span in spans { span.has(day) }
}

// Returns the runs with this window added, as one run with all those that it overlaps.
fn with_window(runs: [Span], window: Span) -> List<Span> {
  proved require are_apart(runs)
  claim are_apart(result)
  claim any run in result { run.covers(window) }
  claim every earlier in runs {
    any run in result { run.covers(earlier) }
  }

  claim every run in result {
    run.last == window.last or any earlier in runs { run.last == earlier.last }
  }

  claim every run in result {
    every day: DayNumber {
      if run.has(day) { window.has(day) or is_in_any(day, runs) }
    }
  }

  var joined = window, others = List<Span>()
  for at, run in runs {
    // Runs are apart, so joining one can't reach another, and one pass is enough.
    invariant every other in others { runs[..at].has(other) and not other.overlaps(joined) }
    invariant every later in runs[at..] { later.overlaps(joined) == later.overlaps(window) }

    if run.overlaps(window) { joined = joined.joined(run) } else { others.push(run) }
  }

  others + [joined]
}

// Whether the span has every absence in the window that `end` ends.
pub spec fn has_window(span: Span, end: Absence, absences: [Absence]) -> Bool {
  every absence in absences {
    if is_in_window(absence, end) { span.has(absence.day) }
  }
}

// Whether the day is one of a full window's absences, or lies between two of them.
pub spec fn is_in_full_window(day: DayNumber, absences: [Absence]) -> Bool {
  opaque
  any end in absences {
    ends_full_window(end, absences)
      and any absence in absences { is_in_window(absence, end) and absence.day <= day <= end.day }
  }
}

pub spec fn lie_in_full_windows(spans: [Span], absences: [Absence]) -> Bool {
  opaque
  every span in spans {
    every day: DayNumber {
      if span.has(day) { is_in_full_window(day, absences) }
    }
  }
}

// Returns each run, as the span from its first absence to its last.
pub fn find(absences: [Absence]) -> List<Span> {
  claim are_apart(result)
  claim every end in absences {
    if ends_full_window(end, absences) {
      any run in result { has_window(run, end, absences) }
    }
  }

  claim every run in result {
    any end in absences { end.day == run.last and ends_full_window(end, absences) }
  }

  claim lie_in_full_windows(result, absences)

  var runs = List<Span>()
  for end in absences {
    if full_window(end, absences) is some(window) { runs = with_window(runs, window) }
  }

  runs
}
