// The office mistypes a policy, in a school with one period a day from September 7 to October 30.
import json
import tasks
import server/scenarios { kill, Reply, start }
import ./school { approve_excuse, office, outcome, policy, School, with_server }
import ./september { dates, fall_ill, oct, one_period, open_in_september, sep, weekdays }

with scenarios

// Sam has missed September 8 to 11, and October 19 to 21.
fn raise_two_alerts() -> School {
  sam = open_in_september(oct(30), one_period())
  sam.miss([8, 9, 10, 11])
  sam.mark_each(weekdays(oct(19), oct(21)), "absent")
  expect sam.alerts() == "1 open 08-11, 2 open 19-21"
  sam
}

fn mistype(query: Str = "") -> Reply {
  office().put("/policies/{sep(7)}{query}", policy(window_days: 50))
}

const would_merge = "409 would_merge_alerts"

fn policies_and_alerts() -> Text {
  office().get("/policies").body + office().get("/alerts").body
}

test "saving or deleting a policy merges alerts only if the office says that it may" {
  with_server(() => {
    sam = raise_two_alerts()
    before = policies_and_alerts()
    expect outcome(mistype()) == would_merge and outcome(mistype("?merge=false")) == would_merge
    expect mistype("?merge=yes").status() == 400
    expect policies_and_alerts() == before

    october = "/policies/{oct(1)}"
    expect office().put(october, policy()).status() == 200
    expect mistype().status() == 200 and sam.alerts() == "1 open 08-11, 2 open 19-21"

    mistyped = policies_and_alerts()
    expect outcome(office().delete(october)) == would_merge
    expect outcome(office().delete("{october}?merge=false")) == would_merge
    for other in ["yes", "", "1", "0", "on", "True", "null", "true&merge=false"] {
      expect mistype("?merge={other}").status() == 400
      expect office().delete("{october}?merge={other}").status() == 400
    }

    expect policies_and_alerts() == mistyped
    expect office().delete("{october}?merge=true").status() == 204
    expect sam.alerts() == "1 open 08-21, 2 merged 19-21"
    expect sam.alert_field(2, "merged_into") == "1"
  })
}

test "correcting a policy never parts or shortens alerts" {
  with_server(() => {
    sam = raise_two_alerts()
    expect mistype("?merge=true").status() == 200
    expect office().put("/policies/{sep(7)}", policy()).status() == 200
    expect sam.alerts() == "1 open 08-21, 2 merged 19-21"
  })
}

test "a policy lengthens an alert for good without asking" {
  with_server(() => {
    sam = fall_ill(oct(30)).sam
    before = office().get("/alerts").body
    expect sam.mark(oct(19), "absent").status() == 204
    expect office().get("/alerts").body == before

    expect mistype().status() == 200
    expect office().put("/policies/{sep(7)}", policy()).status() == 200
    expect sam.alerts() == "1 open 08-19" and sam.alert_field(1, "through") == json.quote(oct(19))
    expect sam.alert_field(1, "unexcused_days") == json.encode(dates(sep(8), sep(11)) + [oct(19)])
  })
}

test "consent to merge is just for the request that has it" {
  with_server(() => {
    sam = raise_two_alerts()
    for absent_percent in [50, 60] {
      expect office().put("/policies/{sep(7)}?merge=true", policy(absent_percent)).status() == 200
      expect outcome(mistype()) == would_merge
    }

    expect outcome(office().delete("/policies/{sep(7)}?merge=true")) == "409 no_policy"
    expect outcome(mistype()) == would_merge
    kill()
    start([])
    expect outcome(mistype()) == would_merge and sam.alerts() == "1 open 08-11, 2 open 19-21"
  })
}

test "one request's consent to merge doesn't cover another that races with it" {
  with_server(() => {
    sam = raise_two_alerts()
    statuses = simulate(only: [], () => tasks.map_index(2, i => {
      reply = if i == 0 {
        mistype()
      } else {
        office().put("/policies/{oct(30)}?merge=true", policy())
      }

      reply.status()
    }))

    expect statuses == [409, 200] and sam.alerts() == "1 open 08-11, 2 open 19-21"
  })
}

test "a policy that would merge a withdrawn alert is refused too, and a school day isn't" {
  with_server(() => {
    sam = raise_two_alerts()
    expect approve_excuse(office(), sam.send_excuse(oct(21), oct(21)), oct(21)).status() == 200
    expect sam.alerts() == "1 open 08-11, 2 withdrawn 19-21"
    expect outcome(mistype()) == would_merge

    for date in weekdays(sep(14), oct(16)) {
      expect office().delete("/days/{date}").status() == 204
    }

    expect sam.alerts() == "1 open 08-21, 2 merged 19-21"
  })
}
