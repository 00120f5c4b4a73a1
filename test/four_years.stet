// Gives children the longest histories that the service has to hold, and then sends every write
// that concerns them. One that passes its CPU limit gets 422, which ends the script.
import exec
import json { Json }
import time { Date }
import ./served { last_date, open_school, Page, periods, Policy, School, send, start, timed }

const day_count = 1_461
const last_day = day_count - 1
const first_date = Date.of(2022, 9, 1) else panic("that's a date")

const policy = Policy {
  half_day_percent: 25,
  absent_percent: 50,
  window_days: 5,
  unexcused_days: 3,
}

// Each child's `alerts` are those that are open once their first excuse is denied.
table History | alerts: Int {
  daily       | 0    // an excuse for each day
  by_period   | 0    // one for each period of each day
  overlapping | 0    // one for all four years, and one for six periods from each day to the last
  unbroken    | 1    // one for all four years
  patchy      | 1    // that, and one for five days in each eight, so one stretch has many runs
  on_and_off  | 183  // one for all four years, of a child who comes on five days in each eight
}

// The first and last day of an excuse, and its periods.
type Asked = (Int, Int, List<Text>)

// The first excuse always leaves room to extend it.
fn History.excuses(self) -> List<Asked> {
  days = List.filled_by(day_count, day => day)
  whole: Asked = (0, last_day - 1, periods)
  match self {
    :daily => days.map(day => (day, day, periods))
    :by_period => days.flat_map(day => periods.map(period => (day, day, List.filled(1, period))))
    :overlapping => [whole] + days[1..].map(day => (day, last_day, copy periods[1..]))
    :unbroken | :on_and_off => [whole]
    :patchy => [whole] + days.filter(day => day % 8 == 3).map(day => (day, day + 4, periods))
  }
}

fn History.is_absent(self, day: Int) -> Bool { self is not :on_and_off or day % 8 < 3 }

data Child { history: History, id: Text, first_excuse: Text }
data Alert is Json { number: Int, unexcused_days: List<Date> }

// Returns the id of the approved excuse.
fn excuse(school: School, student: Str, asked: Asked) -> Text {
  id = school.send_excuse(student, school.date(asked.0), school.date(asked.1), asked.2)
  school.approve(id)
  id
}

fn open_alerts(school: School, child: Child) -> List<Alert> {
  school.office.get_json<Page<Alert>>("/alerts?student={child.id}&status=open&limit=500").items
}

fn send_every_write(school: School, child: Child) {
  (name, id) = (child.history.name, child.first_excuse)
  timed(
    "{name}: replacing the schedule",
    () => school.enroll(child.id, 0, school.classes.reversed()),
  )

  school.extend(id, school.date(last_day))
  timed("{name}: approving", () => school.approve(id, school.date(last_day)))
  if not open_alerts(school, child).is_empty() { panic("every day is excused") }

  school.extend(id, last_date)
  send(school.office, "POST", "/excuses/{id}/deny-extension")
  timed("{name}: denying", () => send(school.office, "POST", "/excuses/{id}/deny"))

  school.enroll(child.id, 1, [])
  timed(
    "{name}: deleting a schedule",
    () => send(school.office, "DELETE", "/students/{child.id}/schedules/{school.date(1)}"),
  )

  timed("{name}: correcting a mark", () => school.mark(school.classes[0], 1, [child.id], "present"))
  _ = excuse(school, child.id, (3, 3, periods))

  alerts = open_alerts(school, child)
  if alerts.size != child.history.alerts { panic("the alerts are wrong") }

  alert = alerts.first() else return
  follow_up = json.object().put("note", "a".repeat(2_000)).put("days", alert.unexcused_days)
  send(school.office, "POST", "/alerts/{child.id}/{alert.number}/follow-ups", follow_up.finish())
}

fn main() {
  server = start()
  school = open_school(first_date, day_count, period_minutes: 45, policy)
  children = History.all.map(history => {
    id = school.add_student()
    excuses = history.excuses().map(asked => excuse(school, id, asked))
    Child { history, id, first_excuse: excuses[0] }
  })

  timed(
    "marking four years",
    () => for day in 0..day_count {
      absent = children.filter(child => child.history.is_absent(day)).map(child => child.id)
      for class in school.classes { school.mark(class, day, absent, "absent") }
    },
  )

  for child in children { send_every_write(school, child) }

  // Each of these recalculates all of the children at once.
  timed("adding a policy", () => school.set_policy(1, Policy { ..policy, absent_percent: 60 }))
  timed("deleting it", () => send(school.office, "DELETE", "/policies/{school.date(1)}"))
  timed("removing the first day", () => send(school.office, "DELETE", "/days/{school.date(0)}"))
  timed("putting it back", () => school.set_day(0))
  if exec.stop(server, :term, 10s) is not :exited(0) { panic("the server didn't stop cleanly") }
}
