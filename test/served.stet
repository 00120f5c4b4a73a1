// Helpers for the scripts, which run the built server with real sockets and files. Each is run in
// an empty folder, with the program's path in PROGRAM, a free port in PORT, and its address in URL.
import exec
import json { Json }
import settings
import time { Date }
import web

const office_token: Literal = "the-office-token-of-this-script"

pub const periods: List<Text> = ["1", "2", "3", "4", "5", "6", "7"]
pub const last_date = Date.of(9999, 12, 31) else panic("that's a date")

data Added is Json { id: Text, token: Text = "" }
data Period is Json { name: Text, minutes: Int }
data Mark is Json { student: Text, mark: Text }

pub data Page<T> { items: List<T>, next: Text? }
pub Page<T: Json> is Json

// Starts the server, and waits until it says that it's ready.
pub fn start() -> exec.Child {
  program = settings.program("PROGRAM") else panic("PROGRAM isn't set")
  options = exec.Start {
    output: :pipe,
    overrides: exec.any_environment(),
    settings: [exec.EnvVar { name: "OFFICE_TOKENS", value: "clerk:{office_token}" }],
  }

  :started(server) = exec.start(program, options) else panic("the server didn't start")
  if Exec.stream(server, :output)?.next() is none { panic("the server didn't start") }
  server
}

fn client(token: Str) -> web.Client {
  url = settings.url("URL") else panic("URL isn't set")
  web.Client { site: web.site(url), auth: web.bearer_from_secret(copy token, url) }
}

pub fn send(from: web.Client, method: Literal, path: Url, body: Str = "") {
  _ = from.request(path, web.Request { method, body: :bytes("application/json", copy body.bytes) })
}

pub fn timed<E>(what: Str, work: fn() fails E) {
  started = Clock.monotonic()
  work()
  Console.print("{what}: {(Clock.monotonic() - started).ms()} ms")
}

pub data Policy {
  half_day_percent: Int,
  absent_percent: Int,
  window_days: Int,
  unexcused_days: Int,
}

// One teacher has a class in each period, and one guardian has every student. Days are numbered
// from 0, and every one is a school day.
pub data School {
  office: web.Client,
  teacher: web.Client,
  guardian: web.Client,
  guardian_id: Text,
  classes: List<Text>,
  first_date: Date,
  period_minutes: Int,
}

pub fn open_school(
  first_date: Date,
  day_count: Int,
  period_minutes: Int,
  policy: Policy,
) -> School {
  office = client(office_token)
  teacher = office.post_json<Added>("/people", `{"name":"Tess","role":"teacher"}`)
  guardian = office.post_json<Added>("/people", `{"name":"Gil","role":"guardian"}`)
  classes = periods.map(period => {
    class = json.object().put("name", "Class").put("period", period).put("teacher", teacher.id)
    office.post_json<Added>("/classes", class.finish()).id
  })

  school = School {
    office,
    teacher: client(teacher.token),
    guardian: client(guardian.token),
    guardian_id: guardian.id,
    classes,
    first_date,
    period_minutes,
  }

  school.set_policy(0, policy)
  for day in 0..day_count { school.set_day(day) }
  school
}

pub fn School.date(self, day: Int) -> Date {
  @first_date.plus_days(day) else panic("that's a date")
}

pub fn School.set_policy(self, day: Int, policy: Policy) {
  Policy { half_day_percent, absent_percent, window_days, unexcused_days } = policy
  thresholds = json.object()
    .put("tardy_minutes", 10)
    .put("half_day_percent", half_day_percent)
    .put("absent_percent", absent_percent)
  alert = json.object().put("window_days", window_days).put("unexcused_days", unexcused_days)
  body = json.object().object("thresholds", thresholds).object("alert", alert)
  send(@office, "PUT", "/policies/{@date(day)}", body.finish())
}

pub fn School.set_day(self, day: Int) {
  body =
    json.object().put("periods", periods.map(name => Period { name, minutes: @period_minutes }))
  send(@office, "PUT", "/days/{@date(day)}", body.finish())
}

pub fn School.enroll(self, student: Str, day: Int, classes: [Text]) {
  body = json.object().put("classes", classes).finish()
  send(@office, "PUT", "/students/{student}/schedules/{@date(day)}", body)
}

// Returns the id of a new student, who takes every class.
pub fn School.add_student(self) -> Text {
  family = json.object().put("name", "Sam").put("guardians", [@guardian_id])
  id = @office.post_json<Added>("/students", family.finish()).id
  @enroll(id, 0, @classes)
  id
}

pub fn School.mark(self, class: Str, day: Int, students: [Text], mark: Str) {
  body = json.object().put("marks", students.map(student => Mark { student, mark })).finish()
  send(@teacher, "POST", "/classes/{class}/marks/{@date(day)}", body)
}

// Returns the id of the excuse, which has the longest reason.
pub fn School.send_excuse(
  self,
  student: Str,
  from: Date,
  through: Date,
  named_periods: List<Text>? = none,
) -> Text {
  dates = json.object().put("student", student).put("from", from).put("through", through)
  letter = dates.put("periods", named_periods).put("reason", "a".repeat(2_000))
  @guardian.post_json<Added>("/excuses", letter.finish()).id
}

pub fn School.extend(self, excuse: Str, through: Date) {
  send(
    @guardian,
    "POST",
    "/excuses/{excuse}/extend",
    json.object().put("through", through).finish(),
  )
}

// `through` is the last date that the office read, which only an extended excuse needs.
pub fn School.approve(self, excuse: Str, through: Date? = none) {
  body = if through is some(last) { json.object().put("through", last).finish() } else { "" }
  send(@office, "POST", "/excuses/{excuse}/approve", body)
}
