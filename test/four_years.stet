// Gives a child the longest history that the service has to hold, and then makes the writes that
// recalculate all of it. One that passes its CPU limit gets 422, which ends the script.
import exec
import json
import time { Date }
import web
import ./served { Added, client, Mark, office_token, Period, send, start, timed }

const day_count = 1_461
const periods: List<Text> = ["1", "2", "3", "4", "5", "6", "7"]

const policy = """
  \{"thresholds": \{"tardy_minutes": 10, "half_day_percent": 25, "absent_percent": 50},
   "alert": \{"window_days": 5, "unexcused_days": 3}}
  """

fn date(day: Int) -> Date {
  Date.of(2022, 9, 1)?.plus_days(day) else panic("that's a date")
}

fn enroll(office: web.Client, student: Str, classes: [Text]) {
  body = json.object().put("classes", classes).finish()
  send(office, "PUT", "/students/{student}/schedules/{date(0)}", body)
}

fn main() {
  server = start()
  office = client(office_token)
  teacher = office.post_json<Added>("/people", `{"name":"Tess","role":"teacher"}`)
  guardian = office.post_json<Added>("/people", `{"name":"Gil","role":"guardian"}`)
  (marker, sender) = (client(teacher.token), client(guardian.token))
  send(office, "PUT", "/policies/{date(0)}", policy)
  full_day =
    json.object().put("periods", periods.map(name => Period { name, minutes: 45 })).finish()
  for day in 0..day_count { send(office, "PUT", "/days/{date(day)}", full_day) }

  classes = periods.map(period => {
    class = json.object().put("name", "Class").put("period", period).put("teacher", teacher.id)
    office.post_json<Added>("/classes", class.finish()).id
  })

  family = json.object().put("name", "Sam").put("guardians", [guardian.id])
  student = office.post_json<Added>("/students", family.finish()).id
  enroll(office, student, classes)

  excuses = List.filled_by(day_count, day => {
    dates = json.object().put("from", date(day)).put("through", date(day))
    letter = dates.put("student", student).put("periods", periods).put("reason", "a".repeat(2_000))
    id = sender.post_json<Added>("/excuses", letter.finish()).id
    send(office, "POST", "/excuses/{id}/approve")
    id
  })

  marks = json.object().put("marks", [Mark { student, mark: "absent" }]).finish()
  for day in 0..day_count {
    for class in classes {
      send(marker, "POST", "/classes/{class}/marks/{date(day)}", marks)
    }
  }

  timed("replacing the schedule", () => enroll(office, student, classes.reversed()))
  last = json.object().put("through", date(day_count - 1)).finish()
  send(sender, "POST", "/excuses/{excuses[0]}/extend", last)
  timed("approving four years", () => send(office, "POST", "/excuses/{excuses[0]}/approve", last))
  timed("denying them", () => send(office, "POST", "/excuses/{excuses[0]}/deny"))
  if exec.stop(server, :term, 10s) is not :exited(0) { panic("the server didn't stop cleanly") }
}
