// A school in 2026 that's open on the weekdays from September 7 through October 2, and raises an
// alert for 3 unexcused days in 10.
import random
import server/scenarios { kill, start, wait }
import ./school { deny_excuse, enroll, office, policy, School, with_server }
import ./september { dates, oct, one_period, open_in_september, sep, weekdays }

with scenarios

fn open_for_four_weeks() -> School { open_in_september(oct(2), one_period(300), window_days: 10) }

// Leaves the student with no class that day.
fn swap_period(day: Int) {
  expect office().put("/days/{sep(day)}", one_period(300, name: "3")).status() == 200
}

// The unexcused days of the alert that changed last.
fn unexcused_days() -> Text { office().get("/alerts").json_at("items.0.unexcused_days") }

test "an illness whose excuses are approved each Monday, before the roll, has one alert" {
  with_server(() => {
    school = open_for_four_weeks()
    school.miss([7, 8, 9, 10, 11])
    raised_at = office().get("/alerts").text_at("items.0.raised_at")
    wait(1h)
    _ = school.excuse(sep(7), sep(11))
    school.miss([14, 15])
    expect school.alerts() == "1 withdrawn 07-11"

    school.miss([16])
    expect school.alerts() == "1 open 07-16"
    expect unexcused_days() == `["2026-09-14","2026-09-15","2026-09-16"]`
    expect office().get("/alerts").text_at("items.0.raised_at") == raised_at

    school.miss([17, 18])
    _ = school.excuse(sep(14), sep(18))
    school.miss([21, 22, 23, 24, 25])
    _ = school.excuse(sep(21), sep(25))
    school.mark_each(weekdays(sep(28), oct(2)), "absent")
    expect school.alerts() == "1 open 07-02"

    _ = school.excuse(sep(28), oct(2))
    expect school.alerts() == "1 withdrawn 07-02"

    shown = office().get("/alerts").body
    kill()
    start([])
    expect office().get("/alerts").body == shown
  })
}

test "runs on both sides of a long excuse are one run" {
  with_server(() => {
    school = open_for_four_weeks()
    _ = school.excuse(sep(10), sep(25))
    school.mark_each(weekdays(sep(7), sep(29)), "absent")
    expect school.alerts() == "1 open 07-09"

    school.miss([30])
    expect school.alerts() == "1 open 07-30"
    expect unexcused_days()
      == `["2026-09-07","2026-09-08","2026-09-09","2026-09-28","2026-09-29","2026-09-30"]`
  })
}

// Leaves September 14 alone, between a week that's excused after its alert and three more absences.
fn miss_days_around_the_14th(school: School) {
  school.miss([7, 8, 9, 10, 11])
  _ = school.excuse(sep(7), sep(11))
  school.miss([15, 16, 17])
}

test "a day that's unmarked, tardy or a half day breaks a stretch" {
  minutes_late = each(0, 10, 100)
  with_server(() => {
    school = open_for_four_weeks()
    if minutes_late > 0 {
      expect school.mark(sep(14), "late", minutes_late).status() == 204
    }

    miss_days_around_the_14th(school)
    expect school.alerts() == "1 withdrawn 07-11, 2 open 15-17"
  })
}

test "a late mark that mends a stretch merges its alerts for good" {
  with_server(() => {
    school = open_for_four_weeks()
    miss_days_around_the_14th(school)
    for presence in ["absent", "present"] {
      school.mark_each([sep(14)], presence)
      expect school.alerts() == "1 merged 07-11, 2 open 07-17"
    }
  })
}

test "removing the day that broke a stretch merges its alerts" {
  with_server(() => {
    school = open_for_four_weeks()
    miss_days_around_the_14th(school)
    expect office().delete("/days/{sep(14)}").status() == 204
    expect school.alerts() == "1 merged 07-11, 2 open 07-17"
  })
}

test "a day on which the student has no class doesn't break a stretch" {
  with_server(() => {
    school = open_for_four_weeks()
    swap_period(14)
    miss_days_around_the_14th(school)
    expect school.alerts() == "1 open 07-17"
  })
}

test "an alert whose days were corrected to present is in no stretch" {
  with_server(() => {
    school = open_for_four_weeks()
    school.miss([7, 8, 9])
    school.mark_each(weekdays(sep(7), sep(9)), "present")
    school.miss([10, 11, 14])
    expect school.alerts() == "1 withdrawn 07-09, 2 open 10-14"
  })
}

test "a stretch alone raises no alert" {
  with_server(() => {
    school = open_for_four_weeks()
    _ = school.excuse(sep(7), oct(2))
    school.mark_each(weekdays(sep(7), oct(2)), "absent")
    expect school.alerts() == ""
  })
}

test "the office's edits mend a stretch even if every later day is excused" {
  edit_made = each(0..4)
  with_server(() => {
    school = open_for_four_weeks()
    school.miss([7, 8, 9])
    expect school.mark(sep(21), "late", 100).status() == 204
    _ = school.excuse(sep(10), sep(21))
    school.mark_each(weekdays(sep(10), sep(18)), "absent")
    school.miss([22, 23, 24])
    _ = school.excuse(sep(22), sep(24))
    expect school.alerts() == "1 open 07-09, 2 withdrawn 22-24"

    match edit_made {
      0 => expect office().delete("/days/{sep(21)}").status() == 204
      1 => swap_period(21)
      2 => expect office()
          .put("/policies/{sep(21)}?merge=true", policy(absent_percent: 30))
          .status()
        == 200
      else => {
        expect enroll(school.student, sep(22), [school.class]).status() == 200
        expect enroll(school.student, sep(21), []).status() == 200
      }
    }

    expect school.alerts() == "1 open 07-24, 2 merged 22-24"
  })
}

test "an alert that has lost its school days is merged only when another grows over it" {
  with_server(() => {
    school = open_for_four_weeks()
    excuse = school.excuse(sep(7), sep(7))
    school.miss([7, 8, 9, 10])
    for day in 8..=10 { swap_period(day) }
    school.miss([11, 14, 15])
    expect school.alerts() == "1 withdrawn 08-10, 2 open 11-15"

    expect deny_excuse(office(), excuse).status() == 200
    expect school.alerts() == "1 merged 08-10, 2 open 07-15"
  })
}

// Generated inputs seldom approve enough to part two runs, so this draws its own. An excuse begins
// up to 8 days before the day that it's approved on, and may reach into the future.
test "a child who hasn't come back gets no second alert, whenever their excuses are approved" {
  set_time_limit(5m)
  var rng = random.new(each(0..24))
  (window_days, limit) = (3 + rng.below(8), 1 + rng.below(3))
  with_server(() => {
    school = open_for_four_weeks()
    rule = policy(window_days: window_days, unexcused_days: limit)
    expect office().put("/policies/{sep(7)}", rule).status() == 200

    days = dates(sep(7), oct(2))
    var excused = Set<Text>()
    for at, today in days {
      if rng.below(5) == 0 {
        first = max(at - rng.below(9), 0)
        last = min(first + rng.below(12), days.size - 1)
        _ = school.excuse(days[first], days[last])
        excused.extend(days[first..last + 1])
      }

      school.mark_each(weekdays(today, today), "absent")
      so_far = weekdays(sep(7), today)
      is_over_limit = so_far.any(end => {
        window = so_far.filter(day => day <= end).last_items(window_days)
        window.count(day => not excused.has(day)) >= limit
      })

      alerts = school.alerts()
      expect alerts.split(',').count() <= 1
      expect alerts.contains("open") == is_over_limit
    }
  })
}
