// A student moves to another class in the same period, and the office enters it late.
import tasks
import server/scenarios { kill, Reply, start, wait }
import ./school { add_class, add_person, deny_excuse, enroll, office, outcome, School, with_server }
import ./september { open_in_september, sep }

with scenarios

// Sam takes Math A and Art, and misses Math A on the 7th to the 11th. Returns him in Tess's
// Math A, and in Uma's Math B.
fn miss_a_week() -> (School, School) {
  day = `{"periods":[{"name":"1","minutes":90},{"name":"2","minutes":30}]}`
  var math_a = open_in_september(sep(16), day, window_days: 10)
  math_a.short_class = add_class("Art", "2", math_a.teacher)
  move_to(math_a)
  math_a.miss([7, 8, 9, 10, 11])
  expect math_a.alerts() == "1 open 07-11"

  uma = add_person("Uma", "teacher")
  wait(1s)  // so that a time which is saved again would differ
  (math_a, School { ..math_a, teacher: uma, class: add_class("Math B", "1", uma) })
}

fn move_to(math: School) {
  expect enroll(math.student, sep(7), [math.class, math.short().class]).status() == 200
}

fn roll(math: School) -> Reply {
  math.teacher.client.get("/classes/{math.class}/marks/{sep(7)}")
}

// The day's status, and its unexcused, missed and scheduled minutes.
fn shown(math: School, day: Int) -> (Text, Int, Int, Int) {
  days = office().get("/students/{math.student}/attendance?from={sep(day)}")
  (
    days.text_at("items.0.status"),
    days.int_at("items.0.unexcused_minutes"),
    days.int_at("items.0.missed_minutes"),
    days.int_at("items.0.scheduled_minutes"),
  )
}

test "a backdated move keeps the absences, and their run keeps its one alert" {
  with_server(() => {
    (math_a, math_b) = miss_a_week()
    alerts = office().get("/alerts").body
    move_to(math_b)
    for day in 7..=11 {
      expect shown(math_b, day) == ("absent", 90, 90, 120)
      expect office().get("/days/{sep(day)}/attendance").text_at("items.0.periods.0.class")
        == math_b.class
    }

    expect office().get("/alerts").body == alerts

    math_b.miss([14, 15, 16])
    expect math_a.alerts() == "1 open 07-16"
    kill()
    start([])
    expect math_a.alerts() == "1 open 07-16"
  })
}

test "after a move, the mark is on the new class's roll, and the old teacher can't change it" {
  with_server(() => {
    (math_a, math_b) = miss_a_week()
    marked_at = roll(math_a).text_at("students.0.marked_at")
    move_to(math_b)
    tess_in_math_b = School { ..math_b, teacher: math_a.teacher }
    expect tess_in_math_b.mark(sep(7), "present").status() == 404
    expect outcome(math_a.mark(sep(7), "present")) == "409 not_in_class"

    expect roll(math_a).int_at("students.size") == 0
    expect roll(math_b).text_at("students.0.mark") == "absent"
    expect roll(math_b).text_at("students.0.marked_by") == math_a.teacher.id
    expect roll(math_b).text_at("students.0.marked_at") == marked_at
    expect shown(math_b, 7) == ("absent", 90, 90, 120)
  })
}

test "the new teacher's marks replace the old ones, even if the move is undone" {
  with_server(() => {
    (math_a, math_b) = miss_a_week()
    move_to(math_b)
    math_b.miss([7])
    expect math_b.mark(sep(8), "late", minutes_late: 10).status() == 204
    math_b.mark_each([sep(9), sep(10)], "present")

    for is_undone in [false, true] {
      if is_undone { move_to(math_a) }
      for day in [7, 11] { expect shown(math_a, day) == ("absent", 90, 90, 120) }
      expect shown(math_a, 8) == ("tardy", 10, 10, 120)
      for day in [9, 10] { expect shown(math_a, day) == ("present", 0, 0, 120) }
      expect math_a.alerts() == "1 withdrawn 07-11"
    }
  })
}

test "lateness follows a move" {
  with_server(() => {
    (math_a, math_b) = miss_a_week()
    expect math_a.mark(sep(14), "late", minutes_late: 40).status() == 204
    expect shown(math_a, 14) == ("half_day", 40, 40, 120)
    move_to(math_b)
    expect shown(math_b, 14) == ("half_day", 40, 40, 120)
  })
}

test "a mark doesn't count without a class in its period, and counts again after a move to any" {
  with_server(() => {
    (math_a, math_b) = miss_a_week()
    expect enroll(math_a.student, sep(7), [math_a.short().class]).status() == 200
    for day in 7..=11 { expect shown(math_a, day) == ("present", 0, 0, 30) }
    expect math_a.alerts() == "1 withdrawn 07-11"

    move_to(math_b)
    for day in 7..=11 { expect shown(math_b, day) == ("absent", 90, 90, 120) }
    expect math_b.alerts() == "1 open 07-11"
  })
}

test "an excuse covers a mark after a move, until it's denied" {
  with_server(() => {
    (math_a, math_b) = miss_a_week()
    id = math_a.excuse(sep(7), sep(9), periods: ["1"])
    expect math_a.alerts() == "1 withdrawn 07-11"

    move_to(math_b)
    for day in 7..=9 { expect shown(math_b, day) == ("absent", 0, 90, 120) }
    expect math_b.alerts() == "1 withdrawn 07-11"

    expect deny_excuse(office(), id).status() == 200
    expect math_b.alerts() == "1 open 07-11"
  })
}

test "a mark waits for its own period to come back to the day, and never moves to another" {
  with_server(() => {
    (math_a, math_b) = miss_a_week()
    art = `{"name":"2","minutes":30}`
    expect office().put("/days/{sep(7)}", "\{\"periods\":[{art}]}").status() == 200
    move_to(math_b)
    expect shown(math_a, 7) == ("present", 0, 0, 30)

    math = `{"name":"1","minutes":90}`
    expect office().put("/days/{sep(7)}", "\{\"periods\":[{art},{math}]}").status() == 200
    expect shown(math_b, 7) == ("absent", 90, 90, 120)
  })
}

test "a teacher's mark that races with a move is saved only while they have the student" {
  with_server(() => {
    (math_a, math_b) = miss_a_week()
    statuses = simulate(only: [], () => tasks.map_index(3, i => match i {
      0 => math_a.mark(sep(7), "present").status()
      1 => enroll(math_b.student, sep(7), [math_b.class, math_b.short().class]).status()
      else => math_b.mark(sep(7), "late", minutes_late: 10).status()
    }))

    // If both marks were saved, the new teacher's came last.
    expect statuses is [204 | 409, 200, 204 | 409]
    expect shown(math_b, 7) == match (statuses[0], statuses[2]) {
      (_, 204) => ("tardy", 10, 10, 120)
      (204, _) => ("present", 0, 0, 120)
      else => ("absent", 90, 90, 120)
    }

    expect math_b.alerts() == "1 open 07-11"
  })
}
