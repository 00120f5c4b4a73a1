// The office mistypes a policy, in a school with one period a day from September 7 to October 30.
import server/scenarios { Reply }
import ./school {
  add_class, add_person, add_student, enroll, office, policy, School, sep, with_server,
}

with scenarios

fn oct(day: Int) -> Text { "2026-10-{day.zero_pad(2)}" }

fn miss(sam: School, dates: [Text]) {
  for date in dates { expect sam.mark(sam.long, date, "absent").status() == 204 }
}

// Sam has missed September 8 to 11, and October 19 to 21.
fn raise_two_alerts() -> School {
  expect office().put("/policies/{sep(7)}", policy()).status() == 200
  for day in 7..=60 {
    if day % 7 >= 5 { continue }

    date = if day <= 30 { sep(day) } else { oct(day - 30) }
    expect office().put("/days/{date}", `{"periods":[{"name":"1","minutes":90}]}`).status() == 200
  }

  (teacher, guardian) = (add_person("Tess", "teacher"), add_person("Gil", "guardian"))
  (class, student) = (add_class("Math", "1", teacher), add_student("Sam", [guardian.id]))
  expect enroll(student, sep(7), [class]).status() == 200
  sam = School { teacher, guardian, student, short: class, long: class }
  miss(sam, [8, 9, 10, 11].map(sep) + [19, 20, 21].map(oct))
  expect sam.alerts() == "1 open 08-11, 2 open 19-21"
  sam
}

fn mistype(query: Str = "") -> Reply {
  office().put("/policies/{sep(7)}{query}", policy(window_days: 50))
}

fn would_merge(reply: Reply) -> Bool {
  reply.status() == 409 and reply.text_at("error") == "would_merge_alerts"
}

fn policies_and_alerts() -> Text {
  office().get("/policies").body + office().get("/alerts").body
}

test "saving or deleting a policy merges alerts only if the office says that it may" {
  with_server(() => {
    sam = raise_two_alerts()
    before = policies_and_alerts()
    expect would_merge(mistype()) and would_merge(mistype("?merge=false"))
    expect mistype("?merge=yes").status() == 400
    expect policies_and_alerts() == before

    october = "/policies/{oct(1)}"
    expect office().put(october, policy()).status() == 200
    expect mistype().status() == 200 and sam.alerts() == "1 open 08-11, 2 open 19-21"

    mistyped = policies_and_alerts()
    expect would_merge(office().delete(october))
    expect would_merge(office().delete("{october}?merge=false"))
    for other in ["yes", "", "1", "0", "on", "True", "null", "true&merge=false"] {
      expect mistype("?merge={other}").status() == 400
      expect office().delete("{october}?merge={other}").status() == 400
    }

    expect policies_and_alerts() == mistyped
    expect office().delete("{october}?merge=true").status() == 204
    expect sam.alerts() == "1 open 08-21, 2 merged 19-21"
    expect sam.alert_field(2, "merged_into") == "1"
  })
}

test "correcting a policy never parts or shortens alerts" {
  with_server(() => {
    sam = raise_two_alerts()
    expect mistype("?merge=true").status() == 200
    expect office().put("/policies/{sep(7)}", policy()).status() == 200
    expect sam.alerts() == "1 open 08-21, 2 merged 19-21"
  })
}
