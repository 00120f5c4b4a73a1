// Requests that are just past a limit, or that name something which isn't there.
import json
import server/scenarios
import ./school { add_person, excuse_json, office, student_json, with_server }
import ./september { fall_ill, oct, sep }

with scenarios

fn day_of(period_count: Int) -> Text {
  periods =
    List.filled_by(period_count, i => json.object().put("name", "{i}").put("minutes", 10).finish())
  "\{\"periods\":[{periods.join(",")}]}"
}

test "each size is accepted at its limit, and gets 400 just past it" {
  with_server(() => {
    sam = fall_ill(oct(30)).sam
    guardians = List.filled_by(21, i => add_person("Guardian {i}", "guardian").id)
    for (extra, added, replaced) in [(0, 201, 200), (1, 400, 400)] {
      name = "é".repeat(100) + "a".repeat(extra)
      person = json.object().put("name", name).put("role", "teacher").finish()
      expect office().post("/people", person).status() == added
      expect office().post("/students", student_json("Zoe", guardians[..20 + extra])).status()
        == added
      expect office().put("/days/{sep(14)}", day_of(50 + extra)).status() == replaced

      excuse =
        excuse_json(sam.student, sep(9), sep(9)).replace("A fever", "a".repeat(2_000 + extra))
      expect sam.guardian.client.post("/excuses", excuse).status() == added
    }

    expect [0, 1, 500, 501].map(limit => office().get("/people?limit={limit}").status())
      == [400, 200, 200, 400]
  })
}

test "deleting a school day, a policy or a schedule that isn't there gets 404" {
  with_server(() => {
    sam = fall_ill(oct(30)).sam
    expect office().delete("/days/{sep(12)}").status() == 404
    expect office().delete("/policies/{sep(8)}").status() == 404
    expect office().delete("/students/{sam.student}/schedules/{sep(8)}").status() == 404
  })
}

test "replacing a class can't name a period, even its own" {
  with_server(() => {
    sam = fall_ill(oct(30)).sam
    for period in ["1", "2"] {
      class = json.object().put("name", "Math").put("teacher", sam.teacher.id).put("period", period)
      expect office().put("/classes/{sam.class}", class.finish()).status() == 400
    }
  })
}

test "an unknown status gets 400, and an empty one lists everything" {
  with_server(() => {
    _ = fall_ill(oct(30))
    for list in ["/excuses", "/alerts"] {
      expect office().get("{list}?status=nonsense").status() == 400
      everything = office().get("{list}?status=")
      expect everything.int_at("items.size") == 1 and everything.body == office().get(list).body
    }
  })
}
