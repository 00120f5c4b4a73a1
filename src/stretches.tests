// A school in 2026 that's open on the weekdays from September 7 through October 2, and raises an
// alert for 3 unexcused days in 10.
import random
import server/scenarios { kill, start, wait }
import ./school { add_class, add_person, add_student, enroll, office, policy, School, with_server }

with scenarios

// A day of September. October 1 and 2 are days 31 and 32.
fn sep(day: Int) -> Text {
  if day <= 30 { "2026-09-{day.zero_pad(2)}" } else { "2026-10-{(day - 30).zero_pad(2)}" }
}

fn weekdays(first: Int, last: Int) -> List<Int> {
  List.filled_by(last - first + 1, i => first + i).filter(day => day % 7 < 5)
}

// Gives the day one period of 300 minutes. The student has a class only in period 2.
fn set_day(day: Int, period: Str) {
  body = "\{\"periods\":[\{\"name\":\"{period}\",\"minutes\":300}]}"
  expect office().put("/days/{sep(day)}", body).status() == 200
}

fn open_in_september() -> School {
  expect office().put("/policies/{sep(7)}", policy(window_days: 10)).status() == 200
  for day in weekdays(7, 32) { set_day(day, "2") }

  (teacher, guardian) = (add_person("Tess", "teacher"), add_person("Gil", "guardian"))
  (short, long) = (add_class("Art", "1", teacher), add_class("Math", "2", teacher))
  student = add_student("Sam", [guardian.id])
  expect enroll(student, sep(7), [long]).status() == 200
  School { teacher, guardian, student, short, long }
}

fn mark(school: School, presence: Str, first: Int, last: Int) {
  for day in weekdays(first, last) {
    expect school.mark(school.long, sep(day), presence).status() == 204
  }
}

fn excuse(school: School, first: Int, last: Int) {
  id = school.send_excuse(sep(first), sep(last))
  expect office().post("/excuses/{id}/approve", "").status() == 200
}

// The unexcused days of the alert that changed last.
fn unexcused_days() -> Text { office().get("/alerts").json_at("items.0.unexcused_days") }

test "an illness whose excuses are approved each Monday, before the roll, has one alert" {
  with_server(() => {
    school = open_in_september()
    mark(school, "absent", 7, 11)
    raised_at = office().get("/alerts").text_at("items.0.raised_at")
    wait(1h)
    excuse(school, 7, 11)
    mark(school, "absent", 14, 15)
    expect school.alerts() == "1 withdrawn 07-11"

    mark(school, "absent", 16, 16)
    expect school.alerts() == "1 open 07-16"
    expect unexcused_days() == `["2026-09-14","2026-09-15","2026-09-16"]`
    expect office().get("/alerts").text_at("items.0.raised_at") == raised_at

    mark(school, "absent", 17, 18)
    for monday in [21, 28] {
      excuse(school, monday - 7, monday - 3)
      mark(school, "absent", monday, monday + 4)
    }

    expect school.alerts() == "1 open 07-02"

    excuse(school, 28, 32)
    expect school.alerts() == "1 withdrawn 07-02"

    shown = office().get("/alerts").body
    kill()
    start([])
    expect office().get("/alerts").body == shown
  })
}

test "runs on both sides of a long excuse are one run" {
  with_server(() => {
    school = open_in_september()
    excuse(school, 10, 25)
    mark(school, "absent", 7, 29)
    expect school.alerts() == "1 open 07-09"

    mark(school, "absent", 30, 30)
    expect school.alerts() == "1 open 07-30"
    expect unexcused_days()
      == `["2026-09-07","2026-09-08","2026-09-09","2026-09-28","2026-09-29","2026-09-30"]`
  })
}

// Generated inputs seldom approve enough to part two runs, so this draws its own. An excuse begins
// up to 8 days before the day that it's approved on, and may reach into the future.
test "a child who hasn't come back gets no second alert, whenever their excuses are approved" {
  set_time_limit(5m)
  var rng = random.new(each(0..24))
  (window_days, limit) = (3 + rng.below(8), 1 + rng.below(3))
  with_server(() => {
    school = open_in_september()
    rule = policy(window_days: window_days, unexcused_days: limit)
    expect office().put("/policies/{sep(7)}", rule).status() == 200

    var excused = Set<Int>()
    for today in 7..=32 {
      if rng.below(5) == 0 {
        first = max(today - rng.below(9), 7)
        last = min(first + rng.below(12), 32)
        excuse(school, first, last)
        excused.extend(weekdays(first, last))
      }

      mark(school, "absent", today, today)
      is_over_limit = weekdays(7, today).any(end => {
        weekdays(7, end).last_items(window_days).count(day => not excused.has(day)) >= limit
      })

      alerts = school.alerts()
      expect alerts.split(',').count() <= 1
      expect alerts.contains("open") == is_over_limit
    }
  })
}
