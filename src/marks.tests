import json
import server/scenarios { kill, start, wait }
import ./school {
  add_class, add_person, add_student, enroll, feb, hand_over, office, open_school, outcome,
  with_server,
}

with scenarios

test "only a class's teacher marks it" {
  with_server(() => {
    school = open_school().short()
    tom = add_person("Tom", "teacher")
    _ = add_class("Band", "1", tom)
    path = "/classes/{school.class}/marks/{feb(1)}"
    body = marks_json([(school.student, "absent")])
    expect tom.client.post(path, body).status() == 404 and tom.client.get(path).status() == 404
    expect school.guardian.client.post(path, body).status() == 404
    expect office().post(path, body).status() == 403
    expect office().get(path).text_at("students.0.mark") == "present"

    expect school.teacher.client.post(path, body).status() == 204
    expect office().get(path).text_at("students.0.marked_by") == school.teacher.id

    expect hand_over(school.class, tom).status() == 200
    expect school.teacher.client.post(path, body).status() == 404
    expect tom.client.post(path, body).status() == 204
  })
}

fn marks_json(marks: [(Str, Str)]) -> Text {
  entries =
    marks.map(((student, mark)) => json.object().put("student", student).put("mark", mark).finish())
  "\{\"marks\":[{entries.join(",")}]}"
}

test "a mark can be corrected, and lateness has to fit the period" {
  with_server(() => {
    school = open_school().short()
    path = "/classes/{school.class}/marks/{feb(1)}"
    expect school.mark(feb(1), "late", minutes_late: 30).status() == 204
    expect school.mark(feb(1), "late", minutes_late: 31).status() == 400
    expect school.mark(feb(1), "late", minutes_late: 0).status() == 400
    expect school.mark(feb(1), "late").status() == 400
    expect school.mark(feb(1), "absent", minutes_late: 5).status() == 400
    expect office().get(path).int_at("students.0.minutes_late") == 30

    expect school.mark(feb(1), "present").status() == 204
    expect office().get(path).text_at("students.0.mark") == "present"
  })
}

test "a roll has the students who take the class that day, and is saved whole or not at all" {
  with_server(() => {
    school = open_school().short()
    zoe = add_student("Zoe", [])
    for from in [feb(2), feb(3)] { expect enroll(zoe, from, [school.class]).status() == 200 }
    expect enroll(zoe, feb(4), []).status() == 200

    for (day, size) in [(1, 1), (2, 2), (3, 2), (4, 1)] {
      path = "/classes/{school.class}/marks/{feb(day)}"
      reply =
        school.teacher.client.post(path, marks_json([(school.student, "absent"), (zoe, "absent")]))
      expect reply.status() == if size == 2 { 204 } else { 409 }
      expect office().get(path).int_at("students.size") == size
      expect office().get(path).contains("absent") == (size == 2)
    }

    twice = marks_json([(zoe, "absent"), (zoe, "present")])
    expect school.teacher.client.post("/classes/{school.class}/marks/{feb(2)}", twice).status()
      == 400
  })
}

test "a class is marked only on a day when it meets, once that has come in the school's time zone" {
  with_server(() => {
    school = open_school()
    expect outcome(school.short().mark(feb(6), "absent")) == "409 no_such_period"

    // It's just after 09:00 UTC on March 1.
    only_first = `{"periods":[{"name":"1","minutes":30}]}`
    expect office().put("/days/2027-03-02", only_first).status() == 200
    wait(2h)
    expect outcome(school.short().mark("2027-03-02", "absent")) == "409 future_date"

    kill()
    start(["TZ=NZDT-13"])
    expect school.short().mark("2027-03-02", "absent").status() == 204
    expect outcome(school.mark("2027-03-02", "absent")) == "409 no_such_period"
  })
}
