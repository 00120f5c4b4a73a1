// Gives children the longest histories that the service has to hold, and then sends every write
// that concerns them. One that passes its CPU limit gets 422, which ends the script.
import exec
import json { Json }
import time { Date }
import web
import ./served { Added, client, Mark, office_token, Page, Period, send, start, timed }

const day_count = 1_461
const last_day = day_count - 1
const periods: List<Text> = ["1", "2", "3", "4", "5", "6", "7"]

// Each child's `alerts` are those that are open once their first excuse is denied.
table History | alerts: Int {
  daily       | 0    // an excuse for each day
  by_period   | 0    // one for each period of each day
  overlapping | 0    // one for all four years, and one for six periods from each day to the last
  unbroken    | 1    // one for all four years
  patchy      | 1    // that, and one for five days in each eight, so one stretch has many runs
  on_and_off  | 183  // one for all four years, of a child who comes on five days in each eight
}

// The first and last day of an excuse, and its periods.
type Asked = (Int, Int, List<Text>)

// The first excuse always leaves room to extend it.
fn History.excuses(self) -> List<Asked> {
  days = List.filled_by(day_count, day => day)
  whole: Asked = (0, last_day - 1, periods)
  match self {
    :daily => days.map(day => (day, day, periods))
    :by_period => days.flat_map(day => periods.map(period => (day, day, List.filled(1, period))))
    :overlapping => [whole] + days[1..].map(day => (day, last_day, copy periods[1..]))
    :unbroken | :on_and_off => [whole]
    :patchy => [whole] + days.filter(day => day % 8 == 3).map(day => (day, day + 4, periods))
  }
}

fn History.is_absent(self, day: Int) -> Bool { self is not :on_and_off or day % 8 < 3 }

data School { office: web.Client, teacher: web.Client, guardian: web.Client, classes: List<Text> }
data Child { history: History, id: Text, first_excuse: Text }
data Alert is Json { number: Int, unexcused_days: List<Date> }

fn date(day: Int) -> Date {
  Date.of(2022, 9, 1)?.plus_days(day) else panic("that's a date")
}

fn set_policy(office: web.Client, day: Int, absent_percent: Int) {
  thresholds = json.object()
    .put("tardy_minutes", 10)
    .put("half_day_percent", 25)
    .put("absent_percent", absent_percent)
  alert = json.object().put("window_days", 5).put("unexcused_days", 3)
  policy = json.object().object("thresholds", thresholds).object("alert", alert)
  send(office, "PUT", "/policies/{date(day)}", policy.finish())
}

fn set_day(office: web.Client, day: Int) {
  body = json.object().put("periods", periods.map(name => Period { name, minutes: 45 }))
  send(office, "PUT", "/days/{date(day)}", body.finish())
}

fn School.enroll(self, student: Str, day: Int, classes: [Text]) {
  body = json.object().put("classes", classes).finish()
  send(@office, "PUT", "/students/{student}/schedules/{date(day)}", body)
}

fn School.mark(self, class: Str, day: Int, students: [Text], mark: Str) {
  body = json.object().put("marks", students.map(student => Mark { student, mark })).finish()
  send(@teacher, "POST", "/classes/{class}/marks/{date(day)}", body)
}

// Returns the id of the approved excuse, which has the longest reason.
fn School.excuse(self, student: Str, asked: Asked) -> Text {
  dates = json.object().put("from", date(asked.0)).put("through", date(asked.1))
  letter = dates.put("student", student).put("periods", asked.2).put("reason", "a".repeat(2_000))
  id = @guardian.post_json<Added>("/excuses", letter.finish()).id
  send(@office, "POST", "/excuses/{id}/approve")
  id
}

fn School.open_alerts(self, child: Child) -> List<Alert> {
  @office.get_json<Page<Alert>>("/alerts?student={child.id}&status=open&limit=500").items
}

fn School.send_every_write(self, child: Child) {
  (name, excuse) = (child.history.name, child.first_excuse)
  timed("{name}: replacing the schedule", () => @enroll(child.id, 0, @classes.reversed()))

  last = json.object().put("through", date(last_day)).finish()
  send(@guardian, "POST", "/excuses/{excuse}/extend", last)
  timed("{name}: approving", () => send(@office, "POST", "/excuses/{excuse}/approve", last))
  if not @open_alerts(child).is_empty() { panic("every day is excused") }

  send(@guardian, "POST", "/excuses/{excuse}/extend", `{"through":"9999-12-31"}`)
  send(@office, "POST", "/excuses/{excuse}/deny-extension")
  timed("{name}: denying", () => send(@office, "POST", "/excuses/{excuse}/deny"))

  @enroll(child.id, 1, [])
  timed(
    "{name}: deleting a schedule",
    () => send(@office, "DELETE", "/students/{child.id}/schedules/{date(1)}"),
  )

  timed("{name}: correcting a mark", () => @mark(@classes[0], 1, [child.id], "present"))
  _ = @excuse(child.id, (3, 3, periods))

  alerts = @open_alerts(child)
  if alerts.size != child.history.alerts { panic("the alerts are wrong") }

  alert = alerts.first() else return
  follow_up = json.object().put("note", "a".repeat(2_000)).put("days", alert.unexcused_days)
  send(@office, "POST", "/alerts/{child.id}/{alert.number}/follow-ups", follow_up.finish())
}

fn main() {
  server = start()
  office = client(office_token)
  teacher = office.post_json<Added>("/people", `{"name":"Tess","role":"teacher"}`)
  guardian = office.post_json<Added>("/people", `{"name":"Gil","role":"guardian"}`)
  set_policy(office, 0, absent_percent: 50)
  for day in 0..day_count { set_day(office, day) }

  school = School {
    office: client(office_token),
    teacher: client(teacher.token),
    guardian: client(guardian.token),
    classes: periods.map(period => {
      class = json.object().put("name", "Class").put("period", period).put("teacher", teacher.id)
      office.post_json<Added>("/classes", class.finish()).id
    }),
  }

  children = History.all.map(history => {
    family = json.object().put("name", "Sam").put("guardians", [guardian.id])
    id = office.post_json<Added>("/students", family.finish()).id
    school.enroll(id, 0, school.classes)
    excuses = history.excuses().map(asked => school.excuse(id, asked))
    Child { history, id, first_excuse: excuses[0] }
  })

  timed(
    "marking four years",
    () => for day in 0..day_count {
      absent = children.filter(child => child.history.is_absent(day)).map(child => child.id)
      for class in school.classes { school.mark(class, day, absent, "absent") }
    },
  )

  for child in children { school.send_every_write(child) }

  // Each of these recalculates all of the children at once.
  timed("adding a policy", () => set_policy(office, 1, absent_percent: 60))
  timed("deleting it", () => send(office, "DELETE", "/policies/{date(1)}"))
  timed("removing the first day", () => send(office, "DELETE", "/days/{date(0)}"))
  timed("putting it back", () => set_day(office, 0))
  if exec.stop(server, :term, 10s) is not :exited(0) { panic("the server didn't stop cleanly") }
}
