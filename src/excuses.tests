import time { Date }
import server/scenarios
import ./school {
  add_person, add_student, approve_excuse, deny_excuse, enroll, excuse_json, feb, office,
  open_school, outcome, policy, School, set_guardians, usual_day, with_server,
}

with scenarios

fn unexcused_minutes(school: School, day: Int) -> Int {
  office()
    .get("/students/{school.student}/attendance?from={feb(day)}")
    .int_at("items.0.unexcused_minutes")
}

test "an excuse counts only while the office has approved it" {
  with_server(() => {
    school = open_school()
    school.miss([1, 2, 3, 4])

    id = school.send_excuse(feb(2), feb(3))
    for client in [school.guardian.client, school.teacher.client] {
      expect approve_excuse(client, id).status() == 403
    }

    expect unexcused_minutes(school, 2) == 90
    expect office().get("/excuses?status=pending").text_at("items.0.id") == id

    expect approve_excuse(office(), id).text_at("decided_by") == "clerk"
    expect [1, 2, 3, 4].map(day => unexcused_minutes(school, day)) == [90, 0, 0, 90]
    expect school.statuses() == "absent absent absent absent present"
    expect office().get("/excuses?status=pending").int_at("items.size") == 0

    expect deny_excuse(office(), id).status() == 200
    expect unexcused_minutes(school, 2) == 90
    expect school.guardian.client.get("/excuses").text_at("items.0.status") == "denied"
  })
}

test "an excuse for some periods leaves the others unexcused, and may come before the marks" {
  with_server(() => {
    school = open_school()
    _ = school.excuse(feb(1), feb(1), periods: ["2"])
    for class in [school.short(), school] { class.miss([1]) }

    expect unexcused_minutes(school, 1) == 30
  })
}

test "an excuse has to name real periods, and dates in order" {
  with_server(() => {
    school = open_school()
    for bad in [
      excuse_json(school.student, feb(2), feb(1)),
      excuse_json(school.student, feb(1), feb(1), periods: ["3"]),
      excuse_json(school.student, feb(1), feb(1), periods: []),
    ] {
      expect school.guardian.client.post("/excuses", bad).status() == 400
    }
  })
}

test "guardians send excuses for their own children, and see only those that they sent" {
  with_server(() => {
    school = open_school()
    (gil, pat) = (school.guardian, add_person("Pat", "guardian"))
    _ = add_student("Zoe", [pat.id])
    body = excuse_json(school.student, feb(1), feb(1))
    expect pat.client.post("/excuses", body).status() == 404
    expect school.teacher.client.post("/excuses", body).status() == 404
    expect office().post("/excuses", body).status() == 403
    expect gil.client.post("/excuses", body).status() == 201

    expect set_guardians(school.student, [pat.id]).status() == 200
    expect gil.client.post("/excuses", body).status() == 404
    for client in [gil.client, pat.client, school.teacher.client] {
      expect client.get("/excuses").int_at("items.size") == 0
    }
  })
}

// A scene fails if a request passes its CPU limit. Each of the last ones adds up the child's year.
test "no pile of waiting or denied excuses blocks a request about the child" {
  set_time_limit(5m)
  are_denied = each(false, true)
  with_server(() => {
    school = open_school()
    first_day = Date.of(2026, 1, 1) else panic("that's a date")
    expect office().put("/policies/{first_day}", policy()).status() == 200
    expect enroll(school.student, "{first_day}", school.classes()).status() == 200
    for day in 0..180 {
      date = "{first_day.plus_days(day) else panic("that's a date")}"
      expect office().put("/days/{date}", usual_day).status() == 200
      expect school.mark(date, "absent").status() == 204
    }

    illness = school.send_excuse("{first_day}", "2026-12-31")
    guardians = List.filled_by(20, i => add_person("Guardian {i}", "guardian"))
    expect set_guardians(school.student, guardians.map(each => each.id)).status() == 200
    junk = excuse_json(school.student, "9999-12-31", "9999-12-31", List.filled(50, "1"))
    for guardian in guardians {
      for _ in 0..200 {
        id = guardian.client.post("/excuses", junk).text_at("id")
        if are_denied { expect deny_excuse(office(), id).status() == 200 }
      }
    }

    expect approve_excuse(office(), illness).status() == 200
    expect office().get("/alerts").text_at("items.0.status") == "withdrawn"
    expect deny_excuse(office(), illness).status() == 200
    expect enroll(school.student, "{first_day}", [school.class]).status() == 200
    expect guardians[0].client.get("/students/{school.student}/attendance?limit=500").status()
      == 200
  })
}

test "repeating a request shows its excuse only while the child is the guardian's" {
  with_server(() => {
    (school, pat) = (open_school(), add_person("Pat", "guardian"))
    expect set_guardians(school.student, [school.guardian.id, pat.id]).status() == 200
    leaver = school.guardian.client.with_header("idempotency-key", "fever")
    stayer = pat.client.with_header("idempotency-key", "fever")
    body = excuse_json(school.student, feb(1), feb(1))
    for client in [leaver, stayer] { expect client.post("/excuses", body).status() == 201 }

    expect set_guardians(school.student, [pat.id]).status() == 200
    expect stayer.post("/excuses", body).status() == 201
    expect outcome(leaver.post("/excuses", body)) == "409 already_done"
    expect office().get("/excuses").int_at("items.size") == 2
  })
}
