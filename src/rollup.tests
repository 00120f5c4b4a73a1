const thresholds = Thresholds { tardy_minutes: 10, half_day_percent: 25, absent_percent: 50 }

// A day of 200 minutes, with a short, a middling and a long period.
fn day(short: Mark? = none, middling: Mark? = none, long: Mark? = none) -> List<Lesson> {
  [
    Lesson { minutes: 30, mark: short, is_excused: false },
    Lesson { minutes: 70, mark: middling, is_excused: false },
    Lesson { minutes: 100, mark: long, is_excused: false },
  ]
}

fn status_of(lessons: [Lesson]) -> DayStatus { tally(lessons).status(thresholds) }

test "missing a long period weighs more than missing a short one" {
  expect status_of(day()) == :present
  expect status_of(day(short: :absent)) == :tardy
  expect status_of(day(middling: :absent)) == :half_day
  expect status_of(day(long: :absent)) == :absent
}

test "a threshold is met at exactly its number of minutes" {
  (late, expected) = each(
    (9, DayStatus.present),
    (10, DayStatus.tardy),
    (49, DayStatus.tardy),
    (50, DayStatus.half_day),
    (99, DayStatus.half_day),
    (100, DayStatus.absent),
  )
  expect status_of(day(long: :late(late))) == expected
}

test "minutes add up across periods, and lateness ends with its period" {
  expect tally(day(short: :late(45), middling: :late(5))).missed == 35
  expect status_of(day(short: :absent, middling: :absent)) == :absent
}

test "an excuse keeps the status, and only takes its own periods out of the count" {
  var lessons = day(short: :absent, middling: :absent, long: :absent)
  lessons[2].is_excused = true
  expect tally(lessons).is_unexcused_day(thresholds)

  lessons[0].is_excused = true
  expect not tally(lessons).is_unexcused_day(thresholds)
  expect status_of(lessons) == :absent
}

test "a day with nothing scheduled isn't an absence" {
  expect status_of([]) == :present and not tally([]).is_unexcused_day(thresholds)
}
