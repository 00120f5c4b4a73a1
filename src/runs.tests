// Returns the first and last day of each run, in a school that's open every day.
fn runs_of(days: [DayNumber], window: Int, too_many: Int) -> List<(Int, Int)> {
  absences = days.map(day => Absence { day, window_start: day - window + 1, too_many })
  find(absences).map(run => (Int(run.first), Int(run.last))).sorted()
}

test "a run needs enough absences inside one window" {
  expect runs_of([], window: 5, too_many: 3) == []
  expect runs_of([1, 2], window: 5, too_many: 3) == []
  expect runs_of([1, 2, 6], window: 5, too_many: 3) == []
  expect runs_of([1, 2, 5], window: 5, too_many: 3) == [(1, 5)]
  expect runs_of([5, 1, 2], window: 5, too_many: 3) == [(1, 5)]
}

test "full windows that share an absence are one run" {
  expect runs_of([1, 2, 3, 4, 5, 6, 7, 8, 9], window: 5, too_many: 3) == [(1, 9)]
  expect runs_of([1, 2, 5, 8, 9], window: 5, too_many: 3) == [(1, 9)]
  expect runs_of([1, 2, 3, 4], window: 2, too_many: 1) == [(1, 4)]
}

test "full windows that share no absence are separate runs" {
  expect runs_of([1, 2, 3, 7, 8, 9], window: 5, too_many: 3) == [(1, 3), (7, 9)]

  // Odd days off in between don't hide the second run inside the first.
  expect runs_of([1, 2, 3, 7, 11, 15, 19, 20, 21], window: 5, too_many: 3) == [(1, 3), (19, 21)]
}
