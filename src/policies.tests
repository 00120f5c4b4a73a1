// The office mistypes a policy, in a school with one period a day from September 7 to October 30.
import tasks
import server/scenarios { kill, Reply, start }
import ./school {
  add_class, add_person, add_student, approve, enroll, office, policy, School, sep, with_server,
}

with scenarios

fn oct(day: Int) -> Text { "2026-10-{day.zero_pad(2)}" }

fn miss(sam: School, dates: [Text]) {
  for date in dates { expect sam.mark(sam.long, date, "absent").status() == 204 }
}

// Sam has missed September 8 to 11, and October 19 to 21.
fn raise_two_alerts() -> School {
  expect office().put("/policies/{sep(7)}", policy()).status() == 200
  for day in 7..=60 {
    if day % 7 >= 5 { continue }

    date = if day <= 30 { sep(day) } else { oct(day - 30) }
    expect office().put("/days/{date}", `{"periods":[{"name":"1","minutes":90}]}`).status() == 200
  }

  (teacher, guardian) = (add_person("Tess", "teacher"), add_person("Gil", "guardian"))
  (class, student) = (add_class("Math", "1", teacher), add_student("Sam", [guardian.id]))
  expect enroll(student, sep(7), [class]).status() == 200
  sam = School { teacher, guardian, student, short: class, long: class }
  miss(sam, [8, 9, 10, 11].map(sep) + [19, 20, 21].map(oct))
  expect sam.alerts() == "1 open 08-11, 2 open 19-21"
  sam
}

fn mistype(query: Str = "") -> Reply {
  office().put("/policies/{sep(7)}{query}", policy(window_days: 50))
}

fn would_merge(reply: Reply) -> Bool {
  reply.status() == 409 and reply.text_at("error") == "would_merge_alerts"
}

fn policies_and_alerts() -> Text {
  office().get("/policies").body + office().get("/alerts").body
}

test "saving or deleting a policy merges alerts only if the office says that it may" {
  with_server(() => {
    sam = raise_two_alerts()
    before = policies_and_alerts()
    expect would_merge(mistype()) and would_merge(mistype("?merge=false"))
    expect mistype("?merge=yes").status() == 400
    expect policies_and_alerts() == before

    october = "/policies/{oct(1)}"
    expect office().put(october, policy()).status() == 200
    expect mistype().status() == 200 and sam.alerts() == "1 open 08-11, 2 open 19-21"

    mistyped = policies_and_alerts()
    expect would_merge(office().delete(october))
    expect would_merge(office().delete("{october}?merge=false"))
    for other in ["yes", "", "1", "0", "on", "True", "null", "true&merge=false"] {
      expect mistype("?merge={other}").status() == 400
      expect office().delete("{october}?merge={other}").status() == 400
    }

    expect policies_and_alerts() == mistyped
    expect office().delete("{october}?merge=true").status() == 204
    expect sam.alerts() == "1 open 08-21, 2 merged 19-21"
    expect sam.alert_field(2, "merged_into") == "1"
  })
}

test "correcting a policy never parts or shortens alerts" {
  with_server(() => {
    sam = raise_two_alerts()
    expect mistype("?merge=true").status() == 200
    expect office().put("/policies/{sep(7)}", policy()).status() == 200
    expect sam.alerts() == "1 open 08-21, 2 merged 19-21"
  })
}

test "consent to merge is just for the request that has it" {
  with_server(() => {
    sam = raise_two_alerts()
    for absent_percent in [50, 60] {
      expect office().put("/policies/{sep(7)}?merge=true", policy(absent_percent)).status() == 200
      expect would_merge(mistype())
    }

    expect office().delete("/policies/{sep(7)}?merge=true").text_at("error") == "no_policy"
    expect would_merge(mistype())
    kill()
    start([])
    expect would_merge(mistype()) and sam.alerts() == "1 open 08-11, 2 open 19-21"
  })
}

test "one request's consent to merge doesn't cover another that races with it" {
  with_server(() => {
    sam = raise_two_alerts()
    statuses = simulate(only: [], () => tasks.map_index(2, i => {
      reply = if i == 0 {
        mistype()
      } else {
        office().put("/policies/{oct(30)}?merge=true", policy())
      }

      reply.status()
    }))

    expect statuses == [409, 200] and sam.alerts() == "1 open 08-11, 2 open 19-21"
  })
}

test "a policy that would merge a withdrawn alert is refused too, and a school day isn't" {
  with_server(() => {
    sam = raise_two_alerts()
    expect approve(sam.send_excuse(oct(21), oct(21)), oct(21)).status() == 200
    expect sam.alerts() == "1 open 08-11, 2 withdrawn 19-21"
    expect would_merge(mistype())

    for day in 14..=46 {
      date = if day <= 30 { sep(day) } else { oct(day - 30) }
      if day % 7 < 5 { expect office().delete("/days/{date}").status() == 204 }
    }

    expect sam.alerts() == "1 open 08-21, 2 merged 19-21"
  })
}
