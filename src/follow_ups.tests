// The office follows up Sam's alert, in a school with one period a day from September 7 to 25.
import json
import tasks
import server/scenarios { kill, Reply, start, wait }
import ./school {
  add_student, approve_excuse, deny_excuse, enroll, office, outcome, policy, School, with_server,
  with_server_on,
}
import ./september { one_period, open_in_september, sep }

with scenarios

const today = "2027-03-01"  // when a scene begins

// Sam has missed the 8th, 9th and 10th, so alert 1 is open.
fn raise_alert() -> School {
  sam = open_in_september(sep(25), one_period())
  sam.miss([8, 9, 10])
  wait(1s)  // so that a time which is saved again would differ
  sam
}

fn json_dates(days: [Int]) -> Text { json.encode(days.map(sep)) }

fn path(child: School, number: Int = 1) -> Text { "/alerts/{child.student}/{number}/follow-ups" }

fn follow_up(child: School, days: [Int] = [], review_on: Text? = none, number: Int = 1) -> Reply {
  var fields = json.object().put("note", "Called home").put("review_on", review_on)
  if not days.is_empty() { fields = fields.put("days", days.map(sep)) }
  office().post(path(child, number), fields.finish())
}

// The number that each of the alert's follow-ups was made on.
fn made_on(child: School, number: Int = 1) -> List<Int> {
  page = office().get(path(child, number))
  List.filled_by(page.int_at("items.size"), i => page.int_at("items.{i}.alert"))
}

// Whether the alert shows just these new days and reasons.
fn needs(child: School, new_days: [Int], reasons: [Text], number: Int = 1) -> Bool {
  child.alert_field(number, "new_days") == json_dates(new_days)
    and child.alert_field(number, "attention") == json.encode(reasons)
}

// The numbers of the alerts that the query lists, in order.
fn listed(query: Str) -> List<Int> {
  page = office().get("/alerts?{query}")
  List.filled_by(page.int_at("items.size"), i => page.int_at("items.{i}.number"))
}

test "follow-ups are listed in the order saved, in pages and after a restart" {
  with_server(() => {
    sam = raise_alert()
    expect sam.alert_field(1, "student_name") == `"Sam"` and needs(sam, [8, 9, 10], ["new_days"])
    changed_at = sam.alert_field(1, "changed_at")
    attendance = office().get("/students/{sam.student}/attendance").body
    first = office().post(path(sam), `{"note":"No answer"}`)
    expect first.status() == 201 and first.text_at("note") == "No answer"
    expect json.parse(first.body).root().get("days") is none
    expect needs(sam, [8, 9, 10], ["new_days"])

    second = follow_up(sam, [10, 8, 9])
    expect second.status() == 201 and second.json_at("days") == json_dates([8, 9, 10])
    expect sam.alerts() == "1 open 08-10" and sam.alert_field(1, "changed_at") == changed_at
    expect sam.alert_field(1, "unexcused_days") == json_dates([8, 9, 10])
    expect office().get("/students/{sam.student}/attendance").body == attendance
    for reply in [first, second] {
      expect reply.int_at("alert") == 1 and reply.text_at("alert_status") == "open"
      expect reply.text_at("by") == "clerk" and reply.text_at("at").starts_with("2027-03-01T09:")
    }

    for _ in 0..2 {
      expect needs(sam, [], [])
      expect listed("needs_attention=true").is_empty() and listed("needs_attention=false") == [1]
      expect office().get(path(sam)).json_at("items") == "[{first.body},{second.body}]"
      page = office().get("{path(sam)}?limit=1")
      expect page.json_at("items") == "[{first.body}]"
      expect office().get("{path(sam)}?limit=1&cursor={page.text_at("next")}").body
        == "\{\"items\":[{second.body}]}"
      kill()
      start([])
    }
  })
}

test "a day that's marked meanwhile, or late, is new until it's named" {
  with_server(() => {
    sam = raise_alert()
    sam.miss([11])
    expect follow_up(sam, [8, 9, 10]).status() == 201 and needs(sam, [11], ["new_days"])
    expect follow_up(sam, [11]).status() == 201 and needs(sam, [], [])

    sam.miss([7])
    expect sam.alerts() == "1 open 07-11" and needs(sam, [7], ["new_days"])
  })
}

test "an alert needs attention while its status isn't the one that was last followed up" {
  with_server(() => {
    sam = raise_alert()
    expect follow_up(sam, [8, 9, 10]).status() == 201
    excuse = sam.excuse(sep(9), sep(9))
    expect sam.alerts() == "1 withdrawn 08-10" and needs(sam, [], ["status_changed"])
    expect deny_excuse(office(), excuse).status() == 200
    expect sam.alerts() == "1 open 08-10" and needs(sam, [], [])

    expect approve_excuse(office(), excuse).status() == 200
    expect follow_up(sam).text_at("alert_status") == "withdrawn" and needs(sam, [], [])
    expect deny_excuse(office(), excuse).status() == 200
    expect needs(sam, [], ["status_changed"])
  })
}

test "a follow-up counts for no other student, nor for a separate run" {
  with_server(() => {
    sam = raise_alert()
    zoe = School { ..sam, student: add_student("Zoe", []) }
    expect enroll(zoe.student, sep(7), [zoe.class]).status() == 200
    zoe.miss([8, 9, 10])
    _ = sam.excuse(sep(9), sep(9))
    expect follow_up(sam, [8, 10]).status() == 201
    sam.miss([22, 23, 24])

    expect made_on(zoe).is_empty() and needs(zoe, [8, 9, 10], ["new_days"])
    expect made_on(sam, 2).is_empty() and needs(sam, [22, 23, 24], ["new_days"], number: 2)
  })
}

test "a follow-up names only days that are unexcused, and in its alert" {
  with_server(() => {
    sam = raise_alert()
    sam.miss([22])
    excuse = sam.excuse(sep(9), sep(9))
    expect sam.alerts() == "1 withdrawn 08-10" and needs(sam, [8, 10], [])
    for other in [9, 11, 22] {
      expect outcome(follow_up(sam, [8, other])) == "409 not_unexcused_day"
    }

    expect made_on(sam).is_empty()
    expect deny_excuse(office(), excuse).status() == 200
    expect needs(sam, [8, 9, 10], ["new_days"])
  })
}

test "each follow-up replaces the review date, or clears it" {
  with_server(() => {
    sam = raise_alert()
    expect follow_up(sam, [8, 9, 10], "2099-01-01").text_at("review_on") == "2099-01-01"
    expect sam.alert_field(1, "review_on") == `"2099-01-01"` and needs(sam, [], [])
    expect follow_up(sam, review_on: today).status() == 201 and needs(sam, [], ["review_due"])
    sam.miss([11])
    expect needs(sam, [11], ["new_days", "review_due"])

    expect follow_up(sam, [11]).status() == 201
    expect sam.alert_field(1, "review_on") == "" and needs(sam, [], [])
  })
}

// A scene begins at 09:00 UTC, which is an hour before that day begins in Hawaii.
test "a review falls due at the school's midnight, even for a withdrawn alert" {
  with_server_on([], zone: "HST10", () => {
    sam = raise_alert()
    expect follow_up(sam, [8, 9, 10], today).status() == 201
    _ = sam.excuse(sep(9), sep(9))
    wait(59m)
    expect needs(sam, [], ["status_changed"])
    wait(1m)
    expect needs(sam, [], ["status_changed", "review_due"])
    wait(48h)
    expect needs(sam, [], ["status_changed", "review_due"])
  })
}

// Alert 1 is withdrawn, so it's alert 2 that takes in the other two, in one change.
test "a merge keeps the earliest review date, and goes by the latest follow-up" {
  choices: List<Text?> = [none, "0000-01-01", today, "9999-12-31"]
  review_dates: List<Text?> = [each(choices), each(choices), each(choices)]
  with_server(() => {
    sam = raise_alert()
    pairs = policy(window_days: 2, unexcused_days: 2)
    expect office().put("/policies/{sep(7)}", pairs).status() == 200
    sam.miss([16, 17, 24, 25])
    _ = sam.excuse(sep(9), sep(9))
    expect sam.alerts() == "1 withdrawn 08-10, 2 open 16-17, 3 open 24-25"
    for number in [3, 2, 1] {
      expect follow_up(sam, review_on: review_dates[number - 1], number: number).status() == 201
    }

    expect office().put("/policies/{sep(7)}?merge=true", policy(window_days: 15)).status() == 200
    expect sam.alerts() == "1 merged 08-10, 2 open 08-25, 3 merged 24-25"
    expect made_on(sam, 2) == [3, 2, 1]
    expect sam.alert_field(2, "attention").starts_with(`["new_days","status_changed"`)
    earliest = review_dates.filter_map(date => date).min().map(date => json.quote(date)) else ""
    expect [1, 2, 3].map(number => sam.alert_field(number, "review_on")) == ["", earliest, ""]

    expect follow_up(sam, review_on: "9999-12-31", number: 2).status() == 201
    expect sam.alert_field(2, "review_on") == `"9999-12-31"`
    expect sam.alert_field(2, "attention") == `["new_days"]`
  })
}

test "the alert that's kept in a merge takes over the other's follow-ups" {
  with_server(() => {
    sam = raise_alert()
    sam.miss([22, 23, 24])
    expect follow_up(sam, [22, 23], "2099-01-01", number: 2).status() == 201
    expect follow_up(sam, [8, 9, 10], "2099-06-01").status() == 201
    expect made_on(sam, 1) == [1] and made_on(sam, 2) == [2]
    expect listed("needs_attention=true") == [2]

    sam.miss([11, 14, 15, 16, 17, 18, 21])
    expect sam.alerts() == "1 open 08-24, 2 merged 22-24"
    expect made_on(sam) == [2, 1]
    expect sam.alert_field(1, "review_on") == `"2099-01-01"`
      and sam.alert_field(2, "review_on") == ""
    expect needs(sam, [11, 14, 15, 16, 17, 18, 21, 24], ["new_days"])
    expect sam.alert_field(2, "merged_into") == "1" and needs(sam, [24], [], number: 2)
    expect outcome(office().get(path(sam, 2))) == "409 alert_merged"
    expect outcome(follow_up(sam, number: 2)) == "409 alert_merged"
  })
}

test "needs_attention combines with the other filters and with paging" {
  with_server(() => {
    sam = raise_alert()
    expect office().put("/policies/{sep(7)}", policy(window_days: 2, unexcused_days: 2)).status()
      == 200
    sam.miss([15, 16, 21, 22])
    wait(1s)
    sam.miss([24, 25])
    expect follow_up(sam, [15, 16], number: 2).status() == 201
    expect follow_up(sam, [8]).status() == 201
    wait(1s)
    _ = sam.excuse(sep(9), sep(9))
    wait(1s)
    expect follow_up(sam, [21, 22], number: 3).status() == 201

    expect listed("") == [1, 4, 3, 2]
    expect listed("needs_attention=true") == [1, 4] and listed("needs_attention=false") == [3, 2]
    expect listed("needs_attention=true&status=open") == [4]
    expect listed("needs_attention=true&student={sam.student}&status=") == [1, 4]
    expect listed("needs_attention=true&student=other").is_empty()

    first = "needs_attention=false&limit=1"
    second = "{first}&cursor={office().get("/alerts?{first}").text_at("next")}"
    expect listed(first) == [3] and listed(second) == [2]
    expect not office().get("/alerts?needs_attention=true&limit=2").contains("next")

    for other in ["maybe", "", "1", "0", "on", "off", "yes", "True", "null"] {
      expect office().get("/alerts?needs_attention={other}").status() == 400
    }
  })
}

test "a follow-up that's refused saves nothing" {
  with_server(() => {
    sam = raise_alert()
    note = `{"note":"No answer"}`
    unknown: List<Text> = [path(sam, 9), path(sam, 0), "/alerts/nobody/1/follow-ups"]
    for user in [sam.guardian, sam.teacher] {
      for target in unknown + [path(sam)] {
        expect user.client.get(target).status() == 403
        expect user.client.post(target, note).status() == 403
      }
    }

    for target in unknown {
      expect office().get(target).status() == 404 and office().post(target, note).status() == 404
    }

    bad_bodies: List<Text> = [
      `{}`,
      `{"note":""}`,
      json.object().put("note", "é".repeat(1_000) + "a").finish(),
      `{"note":"No answer","days":[]}`,
    ]

    for bad in bad_bodies { expect office().post(path(sam), bad).status() == 400 }
    expect follow_up(sam, [8, 9, 8]).status() == 400
    expect made_on(sam).is_empty()

    longest = json.object().put("note", "é".repeat(1_000)).finish()
    expect office().post(path(sam), longest).status() == 201
  })
}

test "a follow-up that's sent twice with one key is saved once" {
  with_server(() => {
    sam = raise_alert()
    clerk = office().with_header("idempotency-key", "call")
    for _ in 0..2 {
      expect clerk.post(path(sam), `{"note":"No answer"}`).status() == 201
    }

    expect made_on(sam) == [1]
  })
}

// With `only: []`, just the order of the server's tasks changes.
test "follow-ups that race with a mark are both kept, and don't hide its day" {
  with_server(() => {
    sam = raise_alert()
    statuses = simulate(only: [], () => tasks.map_index(3, i => match i {
      0 => follow_up(sam, [8, 9], "2099-01-01").status()
      1 => follow_up(sam, [10], "2099-06-01").status()
      else => sam.mark(sep(11), "absent").status()
    }))

    expect statuses == [201, 201, 204] and made_on(sam) == [1, 1]
    expect needs(sam, [11], ["new_days"])
    expect sam.alert_field(1, "review_on") == office().get(path(sam)).json_at("items.1.review_on")
  })
}

// Alert 2 is for the 17th, 18th and 21st, and a mark on the 15th would merge it into alert 1.
fn raise_two_alerts() -> School {
  sam = raise_alert()
  sam.miss([11, 21, 18, 17])
  expect sam.alerts() == "1 open 08-11, 2 open 17-21"
  sam
}

test "a follow-up that races with a merge is taken over or refused" {
  with_server(() => {
    sam = raise_two_alerts()
    replies = simulate(only: [], () => tasks.map_index(2, i => {
      if i == 0 { follow_up(sam, [17], today, number: 2) } else { sam.mark(sep(15), "absent") }
    }))

    is_saved = replies[0].status() == 201
    expect is_saved or outcome(replies[0]) == "409 alert_merged"
    expect sam.alerts() == "1 open 08-21, 2 merged 17-21"
    expect made_on(sam).size == if is_saved { 1 } else { 0 }
    expect sam.alert_field(1, "attention").contains("review_due") == is_saved
  })
}

test "whatever fails, a follow-up is saved whole, and is kept if it was acknowledged" {
  with_server(() => {
    sam = raise_alert()
    reply = simulate(() => follow_up(sam, [8, 9, 10], today))

    is_saved = made_on(sam) == [1]
    expect is_saved or reply.end is not :status(201)
    expect if is_saved {
      needs(sam, [], ["review_due"])
    } else {
      needs(sam, [8, 9, 10], ["new_days"])
    }
  })
}

test "whatever fails during a merge, one alert has the follow-up and its review date" {
  with_server(() => {
    sam = raise_two_alerts()
    expect follow_up(sam, [17], today, number: 2).status() == 201
    _ = simulate(() => sam.mark(sep(15), "absent"))

    (holder, other) = if sam.alerts().contains("merged") { (1, 2) } else { (2, 1) }
    expect made_on(sam, holder) == [2]
    expect sam.alert_field(holder, "review_on") == json.quote(today)
    expect sam.alert_field(other, "review_on") == ""
  })
}
