// The usual policy raises an alert for 3 unexcused days in 5 school days.
import server/scenarios { day, wait }
import ./school { approve_excuse, enroll, feb, office, open_school, policy, usual_day, with_server }

with scenarios

test "the window counts school days, and a run that goes on keeps its one alert" {
  with_server(() => {
    school = open_school(last_day: 19)
    school.miss([1, 4, 8])
    expect school.alerts() == ""

    school.miss([10])
    expect school.alerts() == "1 open 04-10"
    expect office().get("/alerts").json_at("items.0.unexcused_days")
      == `["2027-02-04","2027-02-08","2027-02-10"]`

    school.miss([11, 12, 15, 16, 17, 18, 19])
    expect school.alerts() == "1 open 04-19"
    for user in [school.teacher, school.guardian] {
      expect user.client.get("/alerts").status() == 403
    }
  })
}

test "an excuse approved weeks late withdraws only the alert that no longer holds" {
  with_server(() => {
    school = open_school(last_day: 19)
    school.miss([1, 2, 3, 15, 16, 17, 18])
    ids = [school.send_excuse(feb(2), feb(2)), school.send_excuse(feb(16), feb(16))]
    wait(day * 21)
    expect school.alerts() == "1 open 01-03, 2 open 15-18"

    for id in ids { expect approve_excuse(office(), id).status() == 200 }

    expect school.alerts() == "1 withdrawn 01-03, 2 open 15-18"
    expect office().get("/alerts?status=open").int_at("items.size") == 1
    expect office().get("/alerts?student=other").int_at("items.size") == 0

    // The same run is over the limit again, and so its alert is back, at the top.
    school.miss([5])
    expect school.alerts() == "1 open 01-05, 2 open 15-18"
    expect office().get("/alerts").int_at("items.0.number") == 1
  })
}

test "an excuse that splits a run raises no alert for its second half" {
  with_server(() => {
    school = open_school(last_day: 12)
    school.miss([1, 2, 3, 4, 5, 8, 9, 10, 11, 12])
    _ = school.excuse(feb(4), feb(9))
    expect school.alerts() == "1 open 01-12"
  })
}

test "a late mark that joins two runs leaves one alert open" {
  with_server(() => {
    school = open_school(last_day: 12)
    school.miss([1, 2, 3, 10, 11, 12])
    expect school.alerts() == "1 open 01-03, 2 open 10-12"

    school.miss([5, 8])
    expect school.alerts() == "1 open 01-12, 2 merged 10-12"
  })
}

test "a merged alert shows which one holds its dates, even after another merge" {
  with_server(() => {
    school = open_school(last_day: 26)
    school.miss([1, 2, 3, 10, 11, 12, 19, 22, 23])
    school.miss([15, 17])
    expect school.alerts() == "1 open 01-03, 2 open 10-23, 3 merged 19-23"
    expect [1, 2, 3].map(number => school.alert_field(number, "merged_into")) == ["", "", "2"]

    school.miss([5, 8])
    expect school.alerts() == "1 open 01-23, 2 merged 10-23, 3 merged 19-23"
    expect [1, 2, 3].map(number => school.alert_field(number, "merged_into")) == ["", "1", "1"]
  })
}

test "an alert shows the student's name as it is now" {
  with_server(() => {
    sam = open_school()
    zoe = sam.classmate("Zoe")
    for child in [sam, zoe] { child.miss([1, 2, 3]) }
    expect office().put("/students/{sam.student}", `{"name":"Samuel","guardians":[]}`).status()
      == 200
    expect [sam, zoe].map(child => child.alert_field(1, "student_name")) == [`"Samuel"`, `"Zoe"`]
  })
}

test "a change to the calendar, a schedule or the policy recalculates the windows" {
  with_server(() => {
    school = open_school(last_day: 8)
    school.miss([1, 5, 8])
    (closed_day, schedule) = ("/days/{feb(3)}", "/students/{school.student}/schedules/{feb(8)}")
    expect office().delete(closed_day).status() == 204 and school.alerts() == "1 open 01-08"
    expect office().put(closed_day, usual_day).status() == 200
      and school.alerts() == "1 withdrawn 01-08"

    expect office().put("/policies/{feb(8)}", policy(window_days: 6)).status() == 200
    expect school.alerts() == "1 open 01-08"
    expect enroll(school.student, feb(8), []).status() == 200
      and school.alerts() == "1 withdrawn 01-08"
    expect office().delete(schedule).status() == 204 and school.alerts() == "1 open 01-08"
    expect office().delete("/days/{feb(8)}").status() == 204
      and school.alerts() == "1 withdrawn 01-08"
  })
}

// The store keeps students in the order that they were added, so the excused one has a neighbor on
// each side.
test "one child's approved excuse covers no other child" {
  with_server(() => {
    sam = open_school()
    (zoe, kit) = (sam.classmate("Zoe"), sam.classmate("Kit"))
    _ = zoe.excuse(feb(1), feb(5))
    for child in [sam, zoe, kit] { child.miss([1, 2, 3]) }

    expect zoe.alerts() == ""
    expect sam.alerts() == "1 open 01-03" and kit.alerts() == "1 open 01-03"
  })
}

// Missing the long class is 75% of a day.
test "a day counts toward an alert by the thresholds for its own date" {
  with_server(() => {
    school = open_school()
    expect office().put("/policies/{feb(3)}", policy(absent_percent: 80)).status() == 200
    expect office().put("/policies/{feb(5)}", policy()).status() == 200
    school.miss([1, 2, 3, 4])
    expect school.alerts() == ""

    school.miss([5])
    expect office().get("/alerts").json_at("items.0.unexcused_days")
      == `["2027-02-01","2027-02-02","2027-02-05"]`
  })
}

test "deleting a policy recalculates the days that it covered" {
  with_server(() => {
    school = open_school()
    later = "/policies/{feb(3)}"
    expect office().put(later, policy(absent_percent: 80)).status() == 200
    school.miss([1, 2, 3])
    expect school.alerts() == ""
    expect office().delete(later).status() == 204 and school.alerts() == "1 open 01-03"

    expect office().put(later, policy(unexcused_days: 2)).status() == 200
    expect school.mark(feb(1), "present").status() == 204
    expect school.alerts() == "1 open 01-03"
    expect office().delete(later).status() == 204 and school.alerts() == "1 withdrawn 01-03"
  })
}
