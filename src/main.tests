// These tests run the real server on a simulated network, disk and clock.
import json
import tasks
import server/access_test { Customer }
import server/request_search
import server/scenarios { TestClient, Reply, anonymous, as_user, kill, start }
import server/two_worlds
import ./school {
  add_class, add_person, add_student, approve_excuse, deny_extension, enroll, excuse_json, extend,
  feb, hand_over, office, open_school, outcome, policy, School, set_guardians, with_server,
}

with scenarios

test "only the office adds people, whose tokens outlast a crash" {
  with_server(() => {
    teacher = add_person("Tess", "teacher").client
    kill()
    start([])

    body = `{"name":"Gil","role":"guardian"}`
    expect anonymous().post("/people", body).status() == 401
    expect anonymous().with_header("authorization", "Bearer guess").post("/people", body).status()
      == 401
    expect teacher.post("/people", body).status() == 403
    expect office().post("/people", body).status() == 201
    expect office().post("/people", `{"name":"Oz","role":"office"}`).status() == 400
  })
}

test "a token stops working once it's replaced or revoked" {
  with_server(() => {
    tess = add_person("Tess", "teacher")
    path = "/people/{tess.id}/token"
    renewed = as_user("Tess").with_login(office().post(path, ""))
    expect tess.client.get("/people").status() == 401
    expect renewed.get("/people").status() == 403

    expect office().delete(path).status() == 204
    expect renewed.get("/people").status() == 401
    expect office().get("/people").json_at("items.0.can_sign_in") == "false"
    expect office().delete("/people/nobody/token").status() == 404
  })
}

test "a list comes in pages" {
  with_server(() => {
    for name in ["Al", "Bo", "Cy"] { _ = add_person(name, "guardian") }
    first = office().get("/people?limit=2")
    rest = office().get("/people?limit=2&cursor={first.text_at("next")}")
    expect first.int_at("items.size") == 2 and rest.int_at("items.size") == 1
    expect not rest.contains("next")
  })
}

test "a guardian is shown their own children, for as long as they're the guardian" {
  with_server(() => {
    (gil, tess) = (add_person("Gil", "guardian"), add_person("Tess", "teacher"))
    sam = add_student("Sam", [gil.id, gil.id])
    _ = add_student("Zoe", [])
    expect office().get("/students").int_at("items.size") == 2
    expect gil.client.get("/students").json_at("items") == "[\{\"id\":\"{sam}\",\"name\":\"Sam\"}]"
    expect tess.client.get("/students").int_at("items.size") == 0

    expect outcome(set_guardians(sam, [tess.id])) == "400 not_a_guardian"
    expect set_guardians(sam, []).status() == 200
    expect gil.client.get("/students").int_at("items.size") == 0
    for part in ["attendance", "schedules"] {
      expect gil.client.get("/students/{sam}/{part}").status() == 404
    }
  })
}

test "a teacher is shown their own classes, which the office can hand over" {
  with_server(() => {
    (tess, tom) = (add_person("Tess", "teacher"), add_person("Tom", "teacher"))
    art = add_class("Art", "1", tess)
    expect tess.client.get("/classes").contains(art)
      and not tom.client.get("/classes").contains(art)

    expect outcome(hand_over(art, add_person("Gil", "guardian"))) == "400 not_a_teacher"
    expect hand_over(art, tom).status() == 200
    expect tom.client.get("/classes").contains(art)
      and not tess.client.get("/classes").contains(art)
  })
}

// The fewest steps to a student whose alert hangs on one pending excuse. Returns that excuse's id.
fn raise_alert(school: School) -> Text {
  school.miss([1, 2, 3])
  school.send_excuse(feb(2), feb(2))
}

// `simulate` runs its part many times. With `only: []`, just the order of the server's tasks
// changes.
test "marks that arrive at the same time raise one alert" {
  with_server(() => {
    school = open_school()
    statuses =
      simulate(only: [], () => tasks.map_index(5, i => school.mark(feb(i + 1), "absent").status()))
    expect statuses.all(status => status == 204)
    expect school.alerts() == "1 open 01-05"
  })
}

test "an approval that races with a new absence leaves the one alert open" {
  with_server(() => {
    school = open_school()
    id = raise_alert(school)
    statuses = simulate(only: [], () => tasks.map_index(2, i => {
      if i == 0 {
        approve_excuse(office(), id).status()
      } else {
        school.mark(feb(4), "absent").status()
      }
    }))

    expect statuses == [200, 204]
    expect school.alerts() == "1 open 01-04"
  })
}

test "a mark that races with the loss of its token is saved first or not at all" {
  with_server(() => {
    school = open_school()
    roll = "/classes/{school.class}/marks/{feb(1)}"
    seen = simulate(only: [], () => tasks.map_index(2, i => {
      if i == 0 { return school.mark(feb(1), "absent").status() == 204 }

      expect office().delete("/people/{school.teacher.id}/token").status() == 204
      office().get(roll).contains("absent")
    }))

    expect seen[0] == seen[1]
  })
}

// Each run has a different fault: a crash, a power loss, a full disk or a failed sync.
test "whatever fails, an approval is saved with its withdrawal, and is kept if it was acknowledged" {
  with_server(() => {
    school = open_school()
    id = raise_alert(school)
    reply = simulate(() => approve_excuse(office(), id))

    is_approved = office().get("/excuses").text_at("items.0.status") == "approved"
    expect is_approved or reply.end is not :status(200)
    expect school.alerts() == if is_approved { "1 withdrawn 01-03" } else { "1 open 01-03" }
  })
}

test "whatever fails, a mark that's sent again raises one alert" {
  with_server(() => {
    school = open_school()
    school.miss([1, 2])
    reply = simulate(() => school.mark(feb(3), "absent"))
    if reply.end is :status(204) { expect school.alerts() == "1 open 01-03" }

    school.miss([3])
    expect school.alerts() == "1 open 01-03"
  })
}

test "whatever fails, a policy is saved with every student's alerts, or with nobody's" {
  with_server(() => {
    sam = open_school(last_day: 2)
    children = [sam, sam.classmate("Zoe")]
    for child in children { child.miss([1, 2]) }
    reply = simulate(() => office().put("/policies/{feb(2)}", policy(unexcused_days: 2)))

    is_saved = office().get("/policies").int_at("items.size") == 2
    expect is_saved or reply.end is not :status(200)
    for child in children {
      expect child.alerts() == if is_saved { "1 open 01-02" } else { "" }
    }
  })
}

// A "customer" here is one family and their child's teacher. The next two tests find each route by
// themselves. If one of them can't make a request work, send that route one here.
fn set_up_customer(name: Str) -> Customer {
  school = open_school(last_day: 3, name)
  approved = raise_alert(school)
  expect approve_excuse(office(), approved).status() == 200
  expect extend(school.guardian.client, approved, feb(4)).status() == 200
  expect deny_extension(office(), approved).status() == 200
  for id in [approved, school.send_excuse(feb(1), feb(1), periods: ["1", "2"])] {
    expect extend(school.guardian.client, id, feb(3)).status() == 200
  }

  note = json.object()
    .put("note", "Called {name} Gil")
    .put("days", [feb(1), feb(3)])
    .put("review_on", feb(8))
    .finish()
  expect office().post("/alerts/{school.student}/1/follow-ups", note).status() == 201
  Customer {
    people: [school.guardian.client, school.teacher.client],
    staff: [office()],
    staff_only: [
      "/people/*",
      "/alerts/*",
      "/excuses/:id/approve",
      "/excuses/:id/deny",
      "/excuses/:id/deny-extension",
      "/days/:date/*",
      "/policies/:from",
      "/students/:id/schedules/:from",
      "POST /students",
      "PUT /students/:id",
      "POST /classes",
      "PUT /classes/:id",
    ],
  }
}

test "each route keeps families and classes apart" {
  set_time_limit(5m)
  access_test.run(with_server, set_up_customer)
}

// The test above reads each list as a guardian, who has no classes, and this one as a teacher, who
// has no children or excuses. So each tests the lists that the other reports as not tested.
test "each route keeps teachers apart" {
  set_time_limit(5m)
  access_test.run(with_server, name => {
    var customer = set_up_customer(name)
    customer.people.reverse()
    customer
  })
}

test "no sequence of requests breaks a rule" (seed: request_search.Seed) {
  set_time_limit(5m)
  request_search.run(with_server, seed, set_up_customer)
}

test "no other guardian or teacher can tell that a child was absent or excused" {
  set_time_limit(5m)
  two_worlds.run(with_server, worlds => {
    (own, other) = (open_school(last_day: 1, "ann"), open_school(last_day: 1, "bo"))
    outsiders: List<TestClient> = [other.guardian.client, other.teacher.client, anonymous()]
    _ = worlds.secretly(owner: own.teacher.client, outsiders, () => own.mark(feb(1), "absent"))
    _ = worlds.secretly(
      owner: own.guardian.client,
      outsiders,
      () => own.guardian.client.post("/excuses", excuse_json(own.student, feb(1), feb(1))),
    )
  })
}

// Sam has Zoe's classes and absences, so whatever of hers strayed into his attendance would show.
test "a classmate's guardian can't tell that a child was marked, excused or rescheduled" {
  set_time_limit(5m)
  two_worlds.run(with_server, worlds => {
    sam = open_school(last_day: 3)
    zoe = sam.classmate("Zoe")
    sam.miss([1, 2])
    zoe.miss([1, 2])
    _ = sam.send_excuse(feb(1), feb(1))
    _ = worlds.secretly(owner: zoe.guardian.client, outsiders: [sam.guardian.client], () => {
      zoe.miss([3])
      expect enroll(zoe.student, feb(2), [zoe.class]).status() == 200
      approve_excuse(office(), zoe.send_excuse(feb(1), feb(2)))
    })

    worlds.also_get(["/excuses?limit=1", "/students?limit=1"])
  })
}

test "neither a child's teacher nor their other guardian can tell that an excuse is waiting" {
  set_time_limit(5m)
  two_worlds.run(with_server, worlds => {
    (school, pat) = (open_school(last_day: 1), add_person("Pat", "guardian"))
    expect set_guardians(school.student, [school.guardian.id, pat.id]).status() == 200
    school.miss([1])
    _ = worlds.secretly(
      owner: school.guardian.client,
      outsiders: [school.teacher.client, pat.client],
      () => school.guardian.client.post("/excuses", excuse_json(school.student, feb(1), feb(1))),
    )
  })
}

test "neither a child's teacher nor their other guardian can tell that an excuse was extended" {
  set_time_limit(5m)
  two_worlds.run(with_server, worlds => {
    (school, pat) = (open_school(last_day: 2), add_person("Pat", "guardian"))
    expect set_guardians(school.student, [school.guardian.id, pat.id]).status() == 200
    school.miss([1, 2])
    id = school.excuse(feb(1), feb(1))
    _ = worlds.secretly(
      owner: school.guardian.client,
      outsiders: [school.teacher.client, pat.client],
      () => extend(school.guardian.client, id, feb(2)),
    )
  })
}

test "neither a child's teacher nor their guardian can tell that the office followed up" {
  set_time_limit(5m)
  two_worlds.run(with_server, worlds => {
    school = open_school(last_day: 3)
    school.miss([1, 2, 3])
    call = json.object().put("note", "No answer").put("days", [feb(1)]).put("review_on", feb(8))
    _ = worlds.secretly(
      owner: office(),
      outsiders: [school.teacher.client, school.guardian.client, anonymous()],
      () => office().post("/alerts/{school.student}/1/follow-ups", call.finish()),
    )

    // The test finds no arguments for this route by itself.
    for user in [school.teacher, school.guardian] {
      expect user.client.delete("/policies/{feb(1)}").status() == 403
    }
  })
}
