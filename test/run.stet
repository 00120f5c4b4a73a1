// Runs a large school's year through the built server, with real sockets and files, and then makes
// the edits that recalculate the most.
import exec
import json { Json }
import time { Date }
import web
import ./served { Added, client, Mark, office_token, Page, Period, send, start, timed }

const student_count = 2_000
const day_count = 180
const largest_roll = 1_000  // This nearly fills a request's body.
const periods: List<Text> = ["1", "2", "3", "4", "5", "6", "7"]

data Alert is Json { student: Text, number: Int, status: Text, new_days: List<Date> }

fn date(day: Int) -> Date {
  Date.of(2025, 9, 1)?.plus_days(day) else panic("that's a date")
}

fn set_policy(office: web.Client, unexcused_days: Int, absent_percent: Int = 50) {
  thresholds = json.object()
    .put("tardy_minutes", 10)
    .put("half_day_percent", 10)
    .put("absent_percent", absent_percent)
  alert = json.object().put("window_days", 20).put("unexcused_days", unexcused_days)
  send(
    office,
    "PUT",
    "/policies/{date(0)}",
    json.object().object("thresholds", thresholds).object("alert", alert).finish(),
  )
}

fn set_day(office: web.Client, day: Int) {
  body = json.object().put("periods", periods.map(name => Period { name, minutes: 50 }))
  send(office, "PUT", "/days/{date(day)}", body.finish())
}

fn list_alerts(office: web.Client, only_needing_attention: Bool = false) -> List<Alert> {
  var alerts = List<Alert>(), cursor = ""
  loop {
    path: Url = if only_needing_attention {
      "/alerts?needs_attention=true&limit=500&cursor={cursor}"
    } else {
      "/alerts?limit=500&cursor={cursor}"
    }

    page = office.get_json<Page<Alert>>(path)
    alerts.extend(page.items)
    cursor = page.next else break
  }

  alerts
}

fn check_alerts(office: web.Client, open: Int, withdrawn: Int) {
  alerts = list_alerts(office)
  if alerts.size != open + withdrawn or alerts.count(alert => alert.status == "open") != open {
    panic("the alerts are wrong")
  }
}

// Names all of each alert's new days, with the longest note.
fn follow_up_all(office: web.Client) {
  for alert in list_alerts(office, only_needing_attention: true) {
    var fields = json.object().put("note", "a".repeat(2_000)).put("review_on", "9999-12-31")
    if not alert.new_days.is_empty() { fields = fields.put("days", alert.new_days) }
    send(office, "POST", "/alerts/{alert.student}/{alert.number}/follow-ups", fields.finish())
  }
}

fn check_attention(office: web.Client, needed: Int) {
  if list_alerts(office, only_needing_attention: true).size != needed {
    panic("the wrong alerts need attention")
  }
}

// Keeps these students away all year, and excuses all but its ends, which are then two runs in one
// stretch.
fn keep_away(office: web.Client, guardian: Added, teacher: Added, class: Str, students: [Text]) {
  (sender, marker) = (client(guardian.token), client(teacher.token))
  for student in students {
    dates = json.object().put("from", date(10)).put("through", date(day_count - 11))
    letter = dates.put("student", student).put("reason", "A long illness")
    excuse = sender.post_json<Added>("/excuses", letter.finish())
    send(office, "POST", "/excuses/{excuse.id}/approve")
  }

  marks = json.object().put("marks", students.map(student => Mark { student, mark: "absent" }))
  body = marks.finish()
  for day in 0..day_count - 1 {
    send(marker, "POST", "/classes/{class}/marks/{date(day)}", body)
  }

  timed("making one class a whole day's absence", () => set_policy(office, 2, absent_percent: 10))
  timed(
    "the largest roll, of students who were away all year",
    () => send(marker, "POST", "/classes/{class}/marks/{date(day_count - 1)}", body),
  )
}

// Extends an approved excuse each day for a year, and then as far as dates go. That withdraws the
// student's alert only once it's approved again. Last, it's denied, which leaves them as they were.
fn extend_all_year(office: web.Client, guardian: Added, student: Str) {
  sender = client(guardian.token)
  dates = json.object().put("from", "0001-01-01").put("through", date(0))
  letter = dates.put("student", student).put("reason", "a".repeat(2_000))
  id = sender.post_json<Added>("/excuses", letter.finish()).id
  send(office, "POST", "/excuses/{id}/approve")

  path: Url = "/excuses/{id}/extend"
  timed(
    "extending an excuse each day",
    () => for day in 1..day_count {
      send(sender, "POST", path, json.object().put("through", date(day)).finish())
    },
  )

  for_good = `{"through":"9999-12-31"}`
  timed("the longest extension", () => send(sender, "POST", path, for_good))
  check_alerts(office, open: student_count, withdrawn: 0)
  timed("approving it", () => send(office, "POST", "/excuses/{id}/approve", for_good))
  check_alerts(office, open: student_count - 1, withdrawn: 1)
  send(office, "POST", "/excuses/{id}/deny")
}

fn main() {
  var server = start()
  office = client(office_token)
  teacher = office.post_json<Added>("/people", `{"name":"Tess","role":"teacher"}`)
  guardian = office.post_json<Added>("/people", `{"name":"Gil","role":"guardian"}`)
  set_policy(office, 2)
  for day in 0..day_count { set_day(office, day) }

  // Everyone shares their classes, which takes fewer requests and makes each one harder.
  classes = periods.map(period => {
    class = json.object().put("name", "Class").put("period", period).put("teacher", teacher.id)
    office.post_json<Added>("/classes", class.finish()).id
  })

  students = List.filled_by(student_count, _ => {
    student = json.object().put("name", "Sam").put("guardians", [guardian.id])
    id = office.post_json<Added>("/students", student.finish()).id
    send(
      office,
      "PUT",
      "/students/{id}/schedules/{date(0)}",
      json.object().put("classes", classes).finish(),
    )
    id
  })

  // Each student misses every tenth day, which is one run that lasts all year.
  marker = client(teacher.token)
  timed(
    "marking the year",
    () => for day in 0..day_count {
      marks = List.filled_by(student_count / 10, i => Mark {
        student: students[i * 10 + day % 10],
        mark: "absent",
      })

      for class in classes {
        send(
          marker,
          "POST",
          "/classes/{class}/marks/{date(day)}",
          json.object().put("marks", marks).finish(),
        )
      }
    },
  )

  timed("listing the alerts", () => check_alerts(office, open: student_count, withdrawn: 0))
  check_attention(office, needed: student_count)
  timed("following up every alert", () => follow_up_all(office))
  timed("finding that none needs attention", () => check_attention(office, needed: 0))
  timed("a roll", () => _ = marker.get("/classes/{classes[0]}/marks/{date(0)}"))
  timed("a day's attendance", () => _ = office.get("/days/{date(0)}/attendance?limit=500"))
  timed("a student's year", () => _ = office.get("/students/{students[0]}/attendance?limit=500"))
  timed("removing a past day", () => send(office, "DELETE", "/days/{date(1)}"))
  timed("putting it back", () => set_day(office, 1))

  timed("loosening the policy", () => set_policy(office, 3))
  check_alerts(office, open: 0, withdrawn: student_count)
  check_attention(office, needed: student_count)
  timed("tightening it again", () => set_policy(office, 2))

  extend_all_year(office, guardian, students[0])

  dates = json.object().put("from", "0001-01-01").put("through", "9999-12-31")
  letter = dates.put("student", students[0]).put("reason", "a".repeat(2_000))
  excuse = client(guardian.token).post_json<Added>("/excuses", letter.finish())
  timed("approving the longest excuse", () => send(office, "POST", "/excuses/{excuse.id}/approve"))

  keep_away(office, guardian, teacher, classes[0], students.last_items(largest_roll))

  // It's all really on the disk.
  _ = exec.stop(server, :kill, 0s)
  timed("starting again", () => server = start())
  check_alerts(office, open: student_count - 1, withdrawn: 1)

  // Those who were kept away have new days, and the one who was excused has been withdrawn.
  check_attention(office, needed: largest_roll + 1)
  if exec.stop(server, :term, 10s) is not :exited(0) { panic("the server didn't stop cleanly") }
}
