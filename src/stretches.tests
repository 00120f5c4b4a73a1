// A school in 2026 that's open on the weekdays from September 7 through October 2, and raises an
// alert for 3 unexcused days in 10.
import random
import server/scenarios { kill, start, wait }
import ./school { add_class, add_person, add_student, enroll, office, policy, School, with_server }

with scenarios

// A day of September. October 1 and 2 are days 31 and 32.
fn sep(day: Int) -> Text {
  if day <= 30 { "2026-09-{day.zero_pad(2)}" } else { "2026-10-{(day - 30).zero_pad(2)}" }
}

fn weekdays(first: Int, last: Int) -> List<Int> {
  List.filled_by(last - first + 1, i => first + i).filter(day => day % 7 < 5)
}

// Gives the day one period of 300 minutes. The student has a class only in period 2.
fn set_day(day: Int, period: Str) {
  body = "\{\"periods\":[\{\"name\":\"{period}\",\"minutes\":300}]}"
  expect office().put("/days/{sep(day)}", body).status() == 200
}

fn open_in_september() -> School {
  expect office().put("/policies/{sep(7)}", policy(window_days: 10)).status() == 200
  for day in weekdays(7, 32) { set_day(day, "2") }

  (teacher, guardian) = (add_person("Tess", "teacher"), add_person("Gil", "guardian"))
  (short, long) = (add_class("Art", "1", teacher), add_class("Math", "2", teacher))
  student = add_student("Sam", [guardian.id])
  expect enroll(student, sep(7), [long]).status() == 200
  School { teacher, guardian, student, short, long }
}

fn mark(school: School, presence: Str, first: Int, last: Int) {
  for day in weekdays(first, last) {
    expect school.mark(school.long, sep(day), presence).status() == 204
  }
}

fn excuse(school: School, first: Int, last: Int) {
  id = school.send_excuse(sep(first), sep(last))
  expect office().post("/excuses/{id}/approve", "").status() == 200
}

// The unexcused days of the alert that changed last.
fn unexcused_days() -> Text { office().get("/alerts").json_at("items.0.unexcused_days") }

test "an illness whose excuses are approved each Monday, before the roll, has one alert" {
  with_server(() => {
    school = open_in_september()
    mark(school, "absent", 7, 11)
    raised_at = office().get("/alerts").text_at("items.0.raised_at")
    wait(1h)
    excuse(school, 7, 11)
    mark(school, "absent", 14, 15)
    expect school.alerts() == "1 withdrawn 07-11"

    mark(school, "absent", 16, 16)
    expect school.alerts() == "1 open 07-16"
    expect unexcused_days() == `["2026-09-14","2026-09-15","2026-09-16"]`
    expect office().get("/alerts").text_at("items.0.raised_at") == raised_at

    mark(school, "absent", 17, 18)
    for monday in [21, 28] {
      excuse(school, monday - 7, monday - 3)
      mark(school, "absent", monday, monday + 4)
    }

    expect school.alerts() == "1 open 07-02"

    excuse(school, 28, 32)
    expect school.alerts() == "1 withdrawn 07-02"

    shown = office().get("/alerts").body
    kill()
    start([])
    expect office().get("/alerts").body == shown
  })
}

test "runs on both sides of a long excuse are one run" {
  with_server(() => {
    school = open_in_september()
    excuse(school, 10, 25)
    mark(school, "absent", 7, 29)
    expect school.alerts() == "1 open 07-09"

    mark(school, "absent", 30, 30)
    expect school.alerts() == "1 open 07-30"
    expect unexcused_days()
      == `["2026-09-07","2026-09-08","2026-09-09","2026-09-28","2026-09-29","2026-09-30"]`
  })
}

// Leaves September 14 alone, between a week that's excused after its alert and three more absences.
fn miss_days_around_the_14th(school: School) {
  mark(school, "absent", 7, 11)
  excuse(school, 7, 11)
  mark(school, "absent", 15, 17)
}

test "a day that's unmarked, tardy or a half day breaks a stretch" {
  minutes_late = each(0, 10, 100)
  with_server(() => {
    school = open_in_september()
    if minutes_late > 0 {
      expect school.mark(school.long, sep(14), "late", minutes_late).status() == 204
    }

    miss_days_around_the_14th(school)
    expect school.alerts() == "1 withdrawn 07-11, 2 open 15-17"
  })
}

test "a late mark that mends a stretch merges its alerts for good" {
  with_server(() => {
    school = open_in_september()
    miss_days_around_the_14th(school)
    for presence in ["absent", "present"] {
      mark(school, presence, 14, 14)
      expect school.alerts() == "1 merged 07-11, 2 open 07-17"
    }
  })
}

test "removing the day that broke a stretch merges its alerts" {
  with_server(() => {
    school = open_in_september()
    miss_days_around_the_14th(school)
    expect office().delete("/days/{sep(14)}").status() == 204
    expect school.alerts() == "1 merged 07-11, 2 open 07-17"
  })
}

test "a day on which the student has no class doesn't break a stretch" {
  with_server(() => {
    school = open_in_september()
    set_day(14, "3")
    miss_days_around_the_14th(school)
    expect school.alerts() == "1 open 07-17"
  })
}

test "an alert whose days were corrected to present is in no stretch" {
  with_server(() => {
    school = open_in_september()
    mark(school, "absent", 7, 9)
    mark(school, "present", 7, 9)
    mark(school, "absent", 10, 14)
    expect school.alerts() == "1 withdrawn 07-09, 2 open 10-14"
  })
}

test "a stretch alone raises no alert" {
  with_server(() => {
    school = open_in_september()
    excuse(school, 7, 32)
    mark(school, "absent", 7, 32)
    expect school.alerts() == ""
  })
}

test "the office's edits mend a stretch even if every later day is excused" {
  edit_made = each(0..4)
  with_server(() => {
    school = open_in_september()
    mark(school, "absent", 7, 9)
    expect school.mark(school.long, sep(21), "late", 100).status() == 204
    excuse(school, 10, 21)
    mark(school, "absent", 10, 18)
    mark(school, "absent", 22, 24)
    excuse(school, 22, 24)
    expect school.alerts() == "1 open 07-09, 2 withdrawn 22-24"

    match edit_made {
      0 => expect office().delete("/days/{sep(21)}").status() == 204
      1 => set_day(21, "3")
      2 => expect office()
          .put("/policies/{sep(21)}?merge=true", policy(absent_percent: 30))
          .status()
        == 200
      else => {
        expect enroll(school.student, sep(22), [school.long]).status() == 200
        expect enroll(school.student, sep(21), []).status() == 200
      }
    }

    expect school.alerts() == "1 open 07-24, 2 merged 22-24"
  })
}

test "an alert that has lost its school days is merged only when another grows over it" {
  with_server(() => {
    school = open_in_september()
    excuse(school, 7, 7)
    mark(school, "absent", 7, 10)
    for day in 8..=10 { set_day(day, "3") }
    mark(school, "absent", 11, 15)
    expect school.alerts() == "1 withdrawn 08-10, 2 open 11-15"

    excuses = office().get("/excuses")
    expect office().post("/excuses/{excuses.text_at("items.0.id")}/deny", "").status() == 200
    expect school.alerts() == "1 merged 08-10, 2 open 07-15"
  })
}

// Generated inputs seldom approve enough to part two runs, so this draws its own. An excuse begins
// up to 8 days before the day that it's approved on, and may reach into the future.
test "a child who hasn't come back gets no second alert, whenever their excuses are approved" {
  set_time_limit(5m)
  var rng = random.new(each(0..24))
  (window_days, limit) = (3 + rng.below(8), 1 + rng.below(3))
  with_server(() => {
    school = open_in_september()
    rule = policy(window_days: window_days, unexcused_days: limit)
    expect office().put("/policies/{sep(7)}", rule).status() == 200

    var excused = Set<Int>()
    for today in 7..=32 {
      if rng.below(5) == 0 {
        first = max(today - rng.below(9), 7)
        last = min(first + rng.below(12), 32)
        excuse(school, first, last)
        excused.extend(weekdays(first, last))
      }

      mark(school, "absent", today, today)
      is_over_limit = weekdays(7, today).any(end => {
        weekdays(7, end).last_items(window_days).count(day => not excused.has(day)) >= limit
      })

      alerts = school.alerts()
      expect alerts.split(',').count() <= 1
      expect alerts.contains("open") == is_over_limit
    }
  })
}
