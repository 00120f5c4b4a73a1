import server/scenarios
import ./school {
  add_person, add_student, enroll, feb, office, open_school, policy, usual_day, with_server,
}
import ./september { fall_ill, oct, one_period, sep }

with scenarios

test "a day's status comes from the minutes missed, and an unmarked period was attended" {
  with_server(() => {
    school = open_school()
    expect school.mark(feb(2), "late", minutes_late: 10).status() == 204
    expect school.short().mark(feb(3), "absent").status() == 204
    expect school.mark(feb(4), "absent").status() == 204
    expect school.statuses() == "present tardy half_day absent present"

    day = school.guardian.client.get(
      "/students/{school.student}/attendance?from={feb(4)}&through={feb(4)}"
    )
    expect day.int_at("items.size") == 1 and day.json_at("items.0.is_unexcused_day") == "true"
    expect day.int_at("items.0.scheduled_minutes") == 120
      and day.int_at("items.0.missed_minutes") == 90
    expect add_person("Other", "guardian").client
        .get("/students/{school.student}/attendance")
        .status()
      == 404
  })
}

test "a day is judged by its own policy, periods and schedule" {
  with_server(() => {
    school = open_school()
    school.short().miss([1, 2, 3, 4, 5])

    expect office().put("/days/{feb(2)}", usual_day.replace("90", "30")).status() == 200
    expect enroll(school.student, feb(3), [school.class]).status() == 200
    expect enroll(school.student, feb(4), school.classes()).status() == 200
    expect office().put("/policies/{feb(5)}", policy(absent_percent: 25)).status() == 200
    expect school.statuses() == "half_day absent present half_day absent"
  })
}

test "lateness counts as the whole of a period that's shortened, until that's put back" {
  with_server(() => {
    sam = fall_ill(oct(30)).sam
    expect sam.mark(sep(14), "late", minutes_late: 40).status() == 204
    path = "/students/{sam.student}/attendance?from={sep(14)}"
    expect office().get(path).text_at("items.0.status") == "half_day"

    for (minutes, status, missed) in [(30, "absent", 30), (90, "half_day", 40)] {
      expect office().put("/days/{sep(14)}", one_period(minutes)).status() == 200
      days = office().get(path)
      expect days.text_at("items.0.status") == status
      expect days.int_at("items.0.missed_minutes") == missed
      expect days.int_at("items.0.periods.0.minutes_late") == 40
      expect sam.alerts() == "1 open 08-14"
    }
  })
}

test "there's no status for a day that's still to come, or for a student with no classes" {
  with_server(() => {
    school = open_school(last_day: 1)
    _ = add_student("Zoe", [])
    expect office().put("/days/2027-03-02", usual_day).status() == 200
    expect school.statuses() == "present"
    expect office()
        .get("/students/{school.student}/attendance?from=2027-03-02&through=2028-01-01")
        .int_at("items.size")
      == 0
    expect office().get("/days/2027-03-02/attendance").status() == 409
    expect office().get("/days/{feb(2)}/attendance").status() == 404

    whole_school = office().get("/days/{feb(1)}/attendance")
    expect whole_school.int_at("items.size") == 1
      and whole_school.text_at("items.0.student") == school.student
  })
}
