// Helpers for the tests that run the real server on a simulated network, disk and clock.
import json
import server/scenarios { Reply, TestClient, as_user }
import ./main

const office_token = "the-office's-token-in-tests"

pub fn with_server(scene: fn()) {
  scenarios.run(main.main, settings: ["OFFICE_TOKENS=clerk:{office_token}"], scene)
}

pub fn office() -> TestClient {
  as_user("office").with_header("authorization", "Bearer {office_token}")
}

// A teacher or a guardian who is signed in.
pub data User { id: Text, client: TestClient }

pub fn add_person(name: Str, role: Str) -> User {
  reply = office().post("/people", json.object().put("name", name).put("role", role).finish())
  User { id: reply.text_at("id"), client: as_user(name).with_login(reply) }
}

pub fn add_student(name: Str, guardians: [Text]) -> Text {
  office()
    .post("/students", json.object().put("name", name).put("guardians", guardians).finish())
    .text_at("id")
}

pub fn add_class(name: Str, period: Str, teacher: User) -> Text {
  fields = json.object().put("name", name).put("period", period).put("teacher", teacher.id)
  office().post("/classes", fields.finish()).text_at("id")
}

pub fn policy(absent_percent: Int = 50, window_days: Int = 5, unexcused_days: Int = 3) -> Text {
  thresholds = json.object()
    .put("tardy_minutes", 10)
    .put("half_day_percent", 25)
    .put("absent_percent", absent_percent)
  alert = json.object().put("window_days", window_days).put("unexcused_days", unexcused_days)
  json.object().object("thresholds", thresholds).object("alert", alert).finish()
}

pub fn enroll(student: Str, from: Str, classes: [Text]) -> Reply {
  office()
    .put("/students/{student}/schedules/{from}", json.object().put("classes", classes).finish())
}
