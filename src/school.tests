// Helpers for the tests that run the real server on a simulated network, disk and clock.
import json { Json }
import server/scenarios { Reply, TestClient, as_user }
import ./main

const office_token = "the-office's-token-in-tests"
const head_token = "the-head's-token-in-the-tests"

pub fn with_server(scene: fn()) { with_server_on([], autostart: true, scene) }

// The disk starts with these files.
pub fn with_server_on(
  files: [(Str, [u8])],
  autostart: Bool = true,
  zone: Str = "UTC0",
  scene: fn(),
) {
  scenarios.run(
    main.main,
    autostart,
    settings: ["OFFICE_TOKENS=clerk:{office_token},head:{head_token}", "TZ={zone}"],
    files: files,
    scene,
  )
}

// The clerk.
pub fn office() -> TestClient {
  as_user("office").with_header("authorization", "Bearer {office_token}")
}

// The office's other member of staff.
pub fn head() -> TestClient {
  as_user("head").with_header("authorization", "Bearer {head_token}")
}

// The reply's status, and its code if it's a refusal, as in "200" or "409 not_later".
pub fn outcome(reply: Reply) -> Text {
  if reply.status() < 400 {
    "{reply.status()}"
  } else {
    "{reply.status()} {reply.text_at("error")}"
  }
}

// A teacher or a guardian who is signed in.
pub data User { id: Text, client: TestClient }

pub fn add_person(name: Str, role: Str) -> User {
  reply = office().post("/people", json.object().put("name", name).put("role", role).finish())
  User { id: reply.text_at("id"), client: as_user(name).with_login(reply) }
}

pub fn sign_in_again(id: Str) -> User {
  User { id, client: as_user(id).with_login(office().post("/people/{id}/token", "")) }
}

pub fn student_json(name: Str, guardians: [Text]) -> Text {
  json.object().put("name", name).put("guardians", guardians).finish()
}

pub fn add_student(name: Str, guardians: [Text]) -> Text {
  office().post("/students", student_json(name, guardians)).text_at("id")
}

pub fn set_guardians(student: Str, guardians: [Text]) -> Reply {
  office().put("/students/{student}", student_json("Sam", guardians))
}

pub fn add_class(name: Str, period: Str, teacher: User) -> Text {
  fields = json.object().put("name", name).put("period", period).put("teacher", teacher.id)
  office().post("/classes", fields.finish()).text_at("id")
}

pub fn hand_over(class: Str, teacher: User) -> Reply {
  office()
    .put("/classes/{class}", json.object().put("name", "Art").put("teacher", teacher.id).finish())
}

pub fn policy(absent_percent: Int = 50, window_days: Int = 5, unexcused_days: Int = 3) -> Text {
  thresholds = json.object()
    .put("tardy_minutes", 10)
    .put("half_day_percent", 25)
    .put("absent_percent", absent_percent)
  alert = json.object().put("window_days", window_days).put("unexcused_days", unexcused_days)
  json.object().object("thresholds", thresholds).object("alert", alert).finish()
}

pub fn enroll(student: Str, from: Str, classes: [Text]) -> Reply {
  office()
    .put("/students/{student}/schedules/{from}", json.object().put("classes", classes).finish())
}

// February 2027 is the month before a scene begins. The 1st is a Monday.
pub fn feb(day: Int) -> Text { "2027-02-{day.zero_pad(2)}" }

// One student and their guardian, and a class that they take, with its teacher.
pub data School {
  teacher: User,
  guardian: User,
  student: Text,
  class: Text,
  short_class: Text? = none,  // a second class, in a shorter period
  month: fn(Int) -> Text,     // gives the dates for `miss`
}

// The same student in their short class.
pub fn School.short(self) -> School {
  School { ..self, class: @short_class else panic("the student has just one class") }
}

pub fn School.classes(self) -> List<Text> {
  if @short_class is some(short) { [short, @class] } else { [@class] }
}

pub const usual_day = `{"periods":[{"name":"1","minutes":30},{"name":"2","minutes":90}]}`

// Opens the school on the weekdays from February 1 to `last_day`, under the usual `policy`. The
// student takes a class of 90 minutes and a short one of 30 from the same teacher.
pub fn open_school(last_day: Int = 5, name: Str = "") -> School {
  expect office().put("/policies/{feb(1)}", policy()).status() == 200
  for day in 1..=last_day {
    if 1 <= day % 7 <= 5 {
      expect office().put("/days/{feb(day)}", usual_day).status() == 200
    }
  }

  (teacher, guardian) = (add_person("{name} Tess", "teacher"), add_person("{name} Gil", "guardian"))
  (short, long) = (add_class("{name} Art", "1", teacher), add_class("{name} Math", "2", teacher))
  student = add_student("{name} Sam", [guardian.id])
  expect enroll(student, feb(1), [short, long]).status() == 200
  School { teacher, guardian, student, class: long, short_class: short, month: feb }
}

// Adds a student to the same classes, with a guardian of their own.
pub fn School.classmate(self, name: Str) -> School {
  guardian = add_person("{name}'s guardian", "guardian")
  student = add_student(name, [guardian.id])
  expect enroll(student, feb(1), @classes()).status() == 200
  School { ..self, guardian, student }
}

pub fn School.mark(self, date: Str, mark: Str, minutes_late: Int? = none) -> Reply {
  fields =
    json.object().put("student", @student).put("mark", mark).put("minutes_late", minutes_late)
  @teacher.client.post("/classes/{@class}/marks/{date}", "\{\"marks\":[{fields.finish()}]}")
}

pub fn School.mark_each(self, dates: [Text], mark: Str) {
  for date in dates { expect @mark(date, mark).status() == 204 }
}

// Marks the student absent from the class, which is enough for an unexcused day.
pub fn School.miss(self, days: [Int]) { @mark_each(days.map(@month), "absent") }

// The student's status on each day, in order.
pub fn School.statuses(self) -> Text {
  days = office().get("/students/{@student}/attendance")
  List.filled_by(days.int_at("items.size"), i => days.text_at("items.{i}.status")).join(" ")
}

data Day is Json { date: Text, is_unexcused_day: Bool }
data Days is Json { items: List<Day> }

// Returns the days of the month.
pub fn School.unexcused_days(self) -> List<Int> {
  days = json.decode<Days>(office().get("/students/{@student}/attendance").body).items
  days.filter(day => day.is_unexcused_day).filter_map(day => day.date[8..].to_int())
}

pub fn excuse_json(student: Str, from: Str, through: Str, periods: List<Text>? = none) -> Text {
  dates = json.object().put("student", student).put("from", from).put("through", through)
  dates.put("periods", periods).put("reason", "A fever").finish()
}

// Returns the excuse's id.
pub fn School.send_excuse(self, from: Str, through: Str, periods: List<Text>? = none) -> Text {
  @guardian.client.post("/excuses", excuse_json(@student, from, through, periods)).text_at("id")
}

// Sends an excuse and has the office approve it. Returns its id.
pub fn School.excuse(self, from: Str, through: Str, periods: List<Text>? = none) -> Text {
  id = @send_excuse(from, through, periods)
  expect approve_excuse(office(), id).status() == 200
  id
}

pub fn extend(client: TestClient, excuse: Str, through: Str) -> Reply {
  client.post("/excuses/{excuse}/extend", json.object().put("through", through).finish())
}

// `through` is the last date that the office read. Without it, the request has no body.
pub fn approve_excuse(client: TestClient, excuse: Str, through: Text? = none) -> Reply {
  body = if through is some(last) { json.object().put("through", last).finish() } else { "" }
  client.post("/excuses/{excuse}/approve", body)
}

pub fn deny_excuse(client: TestClient, excuse: Str) -> Reply {
  client.post("/excuses/{excuse}/deny", "")
}

pub fn deny_extension(client: TestClient, excuse: Str) -> Reply {
  client.post("/excuses/{excuse}/deny-extension", "")
}

// Returns a field of one of the student's alerts as JSON, or "" if it's left out.
pub fn School.alert_field(self, number: Int, field: Str) -> Text {
  alerts = json.parse(office().get("/alerts?student={@student}").body)
  for alert in alerts.at("items").items() {
    if alert.at("number").int() == number { return alert.get(field)?.json() else "" }
  }

  panic("the student has no such alert")
}

// Describes the student's alerts, each by its number, its status and its days of the month.
pub fn School.alerts(self) -> Text {
  alerts = office().get("/alerts?student={@student}")
  described = List.filled_by(alerts.int_at("items.size"), i => {
    (from, through) = (alerts.text_at("items.{i}.from"), alerts.text_at("items.{i}.through"))
    "{alerts.int_at("items.{i}.number")} {alerts.text_at("items.{i}.status")} {from[8..]}-{through[8..]}"
  })

  described.sorted().join(", ")
}
