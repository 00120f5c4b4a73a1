// Runs a large school's year through the built server, with real sockets and files, and then makes
// the edits that recalculate the most.
import exec
import json { Json }
import time { Date }
import web
import ./served { last_date, open_school, Page, Policy, School, send, start, timed }

const student_count = 2_000
const day_count = 180
const largest_roll = 1_000  // This nearly fills a request's body.
const first_date = Date.of(2025, 9, 1) else panic("that's a date")
const long_ago = Date.of(1, 1, 1) else panic("that's a date")

const policy = Policy {
  half_day_percent: 10,
  absent_percent: 50,
  window_days: 20,
  unexcused_days: 2,
}

data Alert is Json { student: Text, number: Int, status: Text, new_days: List<Date> }

fn list_alerts(office: web.Client, only_needing_attention: Bool = false) -> List<Alert> {
  var alerts = List<Alert>(), cursor = ""
  loop {
    path: Url = if only_needing_attention {
      "/alerts?needs_attention=true&limit=500&cursor={cursor}"
    } else {
      "/alerts?limit=500&cursor={cursor}"
    }

    page = office.get_json<Page<Alert>>(path)
    alerts.extend(page.items)
    cursor = page.next else break
  }

  alerts
}

fn check_alerts(office: web.Client, open: Int, withdrawn: Int) {
  alerts = list_alerts(office)
  if alerts.size != open + withdrawn or alerts.count(alert => alert.status == "open") != open {
    panic("the alerts are wrong")
  }
}

// Names all of each alert's new days, with the longest note.
fn follow_up_all(office: web.Client) {
  for alert in list_alerts(office, only_needing_attention: true) {
    var fields = json.object().put("note", "a".repeat(2_000)).put("review_on", "9999-12-31")
    if not alert.new_days.is_empty() { fields = fields.put("days", alert.new_days) }
    send(office, "POST", "/alerts/{alert.student}/{alert.number}/follow-ups", fields.finish())
  }
}

fn check_attention(office: web.Client, needed: Int) {
  if list_alerts(office, only_needing_attention: true).size != needed {
    panic("the wrong alerts need attention")
  }
}

// Keeps these students away all year, and excuses all but its ends, which are then two runs in one
// stretch.
fn keep_away(school: School, students: [Text]) {
  for student in students {
    school.approve(school.send_excuse(student, school.date(10), school.date(day_count - 11)))
  }

  class = school.classes[0]
  for day in 0..day_count - 1 { school.mark(class, day, students, "absent") }

  timed("making one class a whole day's absence", () => school.set_policy(0, Policy {
    ..policy,
    absent_percent: 10,
  }))

  timed(
    "the largest roll, of students who were away all year",
    () => school.mark(class, day_count - 1, students, "absent"),
  )
}

// Extends an approved excuse each day for a year, and then as far as dates go. That withdraws the
// student's alert only once it's approved again. Last, it's denied, which leaves them as they were.
fn extend_all_year(school: School, student: Str) {
  id = school.send_excuse(student, long_ago, first_date)
  school.approve(id)
  timed(
    "extending an excuse each day",
    () => for day in 1..day_count { school.extend(id, school.date(day)) },
  )

  timed("the longest extension", () => school.extend(id, last_date))
  check_alerts(school.office, open: student_count, withdrawn: 0)
  timed("approving it", () => school.approve(id, last_date))
  check_alerts(school.office, open: student_count - 1, withdrawn: 1)
  send(school.office, "POST", "/excuses/{id}/deny")
}

fn main() {
  var server = start()
  school = open_school(first_date, day_count, period_minutes: 50, policy)
  office = school.office

  // Everyone shares their classes, which takes fewer requests and makes each one harder.
  students = List.filled_by(student_count, _ => school.add_student())

  // Each student misses every tenth day, which is one run that lasts all year.
  timed(
    "marking the year",
    () => for day in 0..day_count {
      absent = List.filled_by(student_count / 10, i => copy students[i * 10 + day % 10])
      for class in school.classes { school.mark(class, day, absent, "absent") }
    },
  )

  timed("listing the alerts", () => check_alerts(office, open: student_count, withdrawn: 0))
  check_attention(office, needed: student_count)
  timed("following up every alert", () => follow_up_all(office))
  timed("finding that none needs attention", () => check_attention(office, needed: 0))
  timed("a roll", () => _ = school.teacher.get("/classes/{school.classes[0]}/marks/{first_date}"))
  timed("a day's attendance", () => _ = office.get("/days/{first_date}/attendance?limit=500"))
  timed("a student's year", () => _ = office.get("/students/{students[0]}/attendance?limit=500"))
  timed("removing a past day", () => send(office, "DELETE", "/days/{school.date(1)}"))
  timed("putting it back", () => school.set_day(1))

  timed("loosening the policy", () => school.set_policy(0, Policy { ..policy, unexcused_days: 3 }))
  check_alerts(office, open: 0, withdrawn: student_count)
  check_attention(office, needed: student_count)
  timed("tightening it again", () => school.set_policy(0, policy))

  extend_all_year(school, students[0])

  excuse = school.send_excuse(students[0], long_ago, last_date)
  timed("approving the longest excuse", () => school.approve(excuse))

  keep_away(school, students.last_items(largest_roll))

  // It's all really on the disk.
  _ = exec.stop(server, :kill, 0s)
  timed("starting again", () => server = start())
  check_alerts(office, open: student_count - 1, withdrawn: 1)

  // Those who were kept away have new days, and the one who was excused has been withdrawn.
  check_attention(office, needed: largest_roll + 1)
  if exec.stop(server, :term, 10s) is not :exited(0) { panic("the server didn't stop cleanly") }
}
