// Gil extends an excuse for Sam, in a school with one period a day from September 7 to 25.
import tasks
import server/scenarios { anonymous, kill, Reply, start, wait }
import ./school {
  add_person, add_student, approve_excuse, deny_excuse, deny_extension, enroll, excuse_json, extend,
  head, office, outcome, School, sign_in_again, with_server, with_server_on,
}
import ./september { fall_ill, Fever, oct, sep }

with scenarios

// The first excuse, as the office lists it.
fn listed() -> Text { office().get("/excuses").json_at("items.0") }

fn extend_and_approve(fever: Fever) {
  sent = office().get("/excuses")
  expect not sent.contains("extended_at")

  reply = fever.extend_to(10)
  expect reply.status() == 200
  expect reply.text_at("from") == sep(8) and reply.text_at("through") == sep(10)
  expect reply.text_at("extended_at").starts_with("2027-03-01T09:")
  expect reply.text_at("extended_at") != reply.text_at("sent_at")
  for field in ["id", "student", "reason", "status", "sent_by", "sent_at"] {
    expect reply.text_at(field) == sent.text_at("items.0.{field}")
  }

  for _ in 0..2 {
    for client in [fever.sam.guardian.client, office()] {
      expect client.get("/excuses").json_at("items") == "[{reply.body}]"
    }

    expect fever.sam.unexcused_days() == [8, 9, 10, 11]
    kill()
    start([])
  }

  expect fever.approve_through(10).text_at("status") == "approved"
  expect fever.sam.unexcused_days() == [11] and fever.sam.alerts() == "1 withdrawn 08-11"
}

test "an extended excuse is still one excuse, and an approval covers its new days" {
  with_server(() => extend_and_approve(fall_ill()))
}

test "an excuse can be extended again, over days that aren't marked yet" {
  with_server(() => {
    fever = fall_ill()
    first = fever.extend_to(10).text_at("extended_at")
    wait(1s)
    expect fever.extend_to(15).text_at("extended_at") != first
    expect fever.approve_through(15).status() == 200
    fever.sam.miss([14, 15, 16])
    expect fever.sam.unexcused_days() == [16] and fever.sam.alerts() == "1 withdrawn 08-11"
  })
}

test "an extended excuse keeps its periods, and its place in the list" {
  with_server(() => {
    fever = fall_ill()
    second = Fever { ..fever, excuse: fever.sam.send_excuse(sep(9), sep(9), ["1"]) }
    (later, earlier) = (second.extend_to(11), fever.extend_to(9))
    expect office().get("/excuses").json_at("items") == "[{earlier.body},{later.body}]"
    expect later.json_at("periods") == `["1"]` and not earlier.contains("periods")
  })
}

test "an extension takes a later date and nothing else" {
  with_server(() => {
    fever = fall_ill()
    expect outcome(fever.extend_to(8)) == "409 not_later"
    extended = fever.extend_to(10).body
    wait(1s)
    for day in [10, 9, 7] { expect outcome(fever.extend_to(day)) == "409 not_later" }
    for bad in [
      `{}`,
      `{"through":null}`,
      `{"through":"2026-09-31"}`,
      `{"through":"2026-09-11","reason":"A cough"}`,
    ] {
      expect fever.sam.guardian.client.post("/excuses/{fever.excuse}/extend", bad).status() == 400
    }

    expect listed() == extended
    expect extend(fever.sam.guardian.client, fever.excuse, "9999-12-31").status() == 200
  })
}

test "only the guardian who sent an excuse extends it, while the child is theirs" {
  with_server(() => {
    (fever, sent) = (fall_ill(), listed())
    unknown = extend(fever.sam.guardian.client, "nothing", sep(10))
    expect unknown.status() == 404
    for id in [fever.excuse, "nothing"] {
      expect outcome(extend(office(), id, sep(10))) == "403 not_the_guardian"
      expect extend(anonymous(), id, sep(10)).status() == 401
    }

    hal = add_person("Hal", "guardian")
    _ = add_student("Zoe", [hal.id])
    for user in [fever.gwen, hal, fever.sam.teacher, fever.sam.guardian] {
      if user.id == fever.sam.guardian.id { fever.remove_gil() }
      for day in [10, 7] {
        reply = extend(user.client, fever.excuse, sep(day))
        expect reply.status() == 404 and reply.body == unknown.body
      }
    }

    expect listed() == sent
  })
}

test "a repeated extension gets the first reply, while the child is the guardian's" {
  with_server(() => {
    fever = fall_ill()
    gil = fever.sam.guardian.client.with_header("idempotency-key", "fever")
    first = extend(gil, fever.excuse, sep(10))
    wait(1s)
    again = extend(gil, fever.excuse, sep(10))
    expect first.status() == 200 and again.status() == 200
    expect again.body == first.body and listed() == first.body

    fever.remove_gil()
    expect outcome(extend(gil, fever.excuse, sep(10))) == "409 already_done"
  })
}

test "the days added to an approved excuse wait for the office, and the others still count" {
  with_server(() => {
    fever = fall_ill()
    approved = fever.approve()
    alerts = office().get("/alerts").body
    wait(1s)
    for day in [9, 10] {
      reply = fever.extend_to(day)
      expect reply.text_at("status") == "pending" and reply.text_at("through") == sep(day)
      expect reply.text_at("approved_through") == sep(8)
      expect reply.text_at("decided_at") == approved.text_at("decided_at")
      expect office().get("/excuses?status=pending").json_at("items") == "[{reply.body}]"
      expect office().get("/excuses?status=approved").int_at("items.size") == 0
    }

    // Neither a restart nor adding up the days again lets the new ones in.
    kill()
    start([])
    expect enroll(fever.sam.student, sep(8), [fever.sam.class]).status() == 200
    expect fever.sam.unexcused_days() == [9, 10, 11] and office().get("/alerts").body == alerts

    again = fever.approve_through(10)
    expect again.text_at("status") == "approved" and not again.contains("approved_through")
    expect again.text_at("decided_at") != approved.text_at("decided_at")
    expect fever.sam.unexcused_days() == [11] and fever.sam.alerts() == "1 withdrawn 08-11"

    expect fever.extend_to(11).text_at("approved_through") == sep(10)
    expect fever.sam.unexcused_days() == [11]
    expect not fever.deny().contains("approved_through")
    expect fever.sam.unexcused_days() == [8, 9, 10, 11] and fever.sam.alerts() == "1 open 08-11"
  })
}

test "an approval is refused if the excuse was extended after the office read it" {
  with_server(() => {
    fever = fall_ill()
    extended = extend(fever.sam.guardian.client, fever.excuse, "9999-12-31")
    for body in ["", `{}`, `{"through":"2026-09-08"}`] {
      reply = office().post("/excuses/{fever.excuse}/approve", body)
      expect outcome(reply) == "409 excuse_changed"
    }

    expect listed() == extended.body and extended.text_at("status") == "pending"
    expect fever.sam.unexcused_days() == [8, 9, 10, 11] and fever.sam.alerts() == "1 open 08-11"
  })
}

test "an approval names the excuse's last date, and nothing else" {
  with_server(() => {
    (fever, sent) = (fall_ill(), listed())
    path = "/excuses/{fever.excuse}/approve"
    for day in [7, 9] {
      expect outcome(fever.approve_through(day)) == "409 excuse_changed"
    }

    for bad in [
      `{"through":"2026-09-31"}`,
      `{"through":"2026-09-08","reason":"A cough"}`,
      `{"through":""}`,
      `"2026-09-08"`,
      "through",
    ] {
      expect office().post(path, bad).status() == 400
    }

    expect listed() == sent
    expect approve_excuse(office(), fever.excuse).status() == 200
    expect fever.extend_to(11).status() == 200
    expect outcome(approve_excuse(office(), fever.excuse)) == "409 excuse_changed"
    expect fever.sam.unexcused_days() == [9, 10, 11]

    approved = fever.approve_through(11)
    expect approved.status() == 200 and fever.sam.alerts() == "1 withdrawn 08-11"

    // An excuse that's approved already is no different.
    wait(1s)
    expect outcome(approve_excuse(office(), fever.excuse)) == "409 excuse_changed"
    expect fever.approve_through(11).body == approved.body
  })
}

test "an approval whose date is null names none, and a malformed one gets 400 for any id" {
  with_server(() => {
    fever = fall_ill(oct(30))
    (path, no_date) = ("/excuses/{fever.excuse}/approve", `{"through":null}`)
    expect approve_excuse(office(), "nothing", "2026-09-31").status() == 400
    expect office().post("/excuses/nothing/approve", no_date).status() == 404
    expect office().post(path, no_date).status() == 200

    expect fever.extend_to(9).status() == 200
    expect outcome(office().post(path, no_date)) == "409 excuse_changed"
  })
}

test "an excuse names whoever first made the decision that stands" {
  with_server(() => {
    fever = fall_ill(oct(30))
    by_clerk = fever.approve()
    expect by_clerk.text_at("decided_by") == "clerk"
    wait(1s)
    by_head = approve_excuse(head(), fever.excuse)
    expect by_head.status() == 200 and by_head.body == by_clerk.body

    for day in [9, 11] { expect fever.extend_to(day).status() == 200 }
    cut_back = deny_extension(head(), fever.excuse)
    expect cut_back.text_at("through") == sep(8) and cut_back.text_at("denied_through") == sep(11)
    expect cut_back.text_at("decided_by") == "clerk" and fever.sam.unexcused_days() == [9, 10, 11]

    expect deny_excuse(head(), fever.excuse).text_at("decided_by") == "head"
    again = fever.approve()
    expect again.text_at("status") == "approved" and again.text_at("through") == sep(8)
    expect again.text_at("decided_by") == "clerk" and again.text_at("denied_through") == sep(11)
  })
}

test "an extension still waits for the office after its guardian is removed" {
  with_server(() => {
    fever = fall_ill(oct(30))
    expect fever.extend_to(10).status() == 200
    fever.remove_gil()
    expect office().get("/excuses?status=pending").text_at("items.0.id") == fever.excuse

    expect fever.approve_through(10).status() == 200
    expect fever.sam.unexcused_days() == [11] and fever.sam.alerts() == "1 withdrawn 08-11"
    for user in [fever.sam.guardian, fever.gwen] {
      expect user.client.get("/excuses").int_at("items.size") == 0
    }
  })
}

test "the office denies an extension, and the days that it approved stand" {
  with_server(() => {
    fever = fall_ill()
    expect fever.extend_to(10).status() == 200
    approved = fever.approve_through(10)
    expect fever.sam.alerts() == "1 withdrawn 08-11"
    alerts = office().get("/alerts").body
    wait(1s)
    mistyped = extend(fever.sam.guardian.client, fever.excuse, "2062-09-11")
    wait(1s)

    reply = fever.deny_extension()
    expect reply.text_at("status") == "approved" and reply.text_at("through") == sep(10)
    expect reply.text_at("denied_through") == "2062-09-11"
    expect reply.text_at("extended_at") == mistyped.text_at("extended_at")
    expect not reply.contains("approved_through")
    for field in ["decided_by", "decided_at"] {
      expect reply.text_at(field) == approved.text_at(field)
    }

    for _ in 0..2 {
      expect fever.sam.guardian.client.get("/excuses").json_at("items") == "[{reply.body}]"
      expect office().get("/excuses?status=pending").int_at("items.size") == 0
      expect fever.sam.unexcused_days() == [11] and office().get("/alerts").body == alerts
      kill()
      start([])
    }

    expect outcome(approve_excuse(office(), fever.excuse, "2062-09-11")) == "409 excuse_changed"
    expect outcome(fever.extend_to(10)) == "409 not_later"
    again = fever.extend_to(11)
    expect again.text_at("status") == "pending" and again.text_at("approved_through") == sep(10)
    expect not again.contains("denied_through")
    _ = fever.deny()
    expect fever.sam.unexcused_days() == [8, 9, 10, 11]
  })
}

test "only the office denies an extension, and only while an approved excuse's added days wait" {
  with_server(() => {
    fever = fall_ill()
    expect_no_added_days(fever)
    expect fever.extend_to(9).status() == 200
    expect_no_added_days(fever)
    expect fever.approve_through(9).status() == 200
    expect_no_added_days(fever)

    waiting = fever.extend_to(10).body
    for user in [fever.sam.guardian, fever.sam.teacher] {
      expect deny_extension(user.client, fever.excuse).status() == 403
    }

    expect deny_extension(anonymous(), fever.excuse).status() == 401
    expect deny_extension(office(), "nothing").status() == 404
    expect listed() == waiting

    _ = fever.deny_extension()
    expect_no_added_days(fever)
    expect fever.deny().text_at("denied_through") == sep(10)
    expect_no_added_days(fever)
  })
}

fn expect_no_added_days(fever: Fever) {
  before = listed()
  expect outcome(deny_extension(office(), fever.excuse)) == "409 no_added_days"
  expect listed() == before
}

test "a denied excuse can't be extended, unless the office approves it after all" {
  with_server(() => {
    fever = fall_ill()
    denied = fever.deny().body
    wait(1s)
    for day in [11, 8, 7] {
      reply = fever.extend_to(day)
      expect outcome(reply) == "409 excuse_denied"
      expect reply.text_at("message").contains("send a new excuse")
      expect extend(fever.gwen.client, fever.excuse, sep(day)).status() == 404
      expect extend(office(), fever.excuse, sep(day)).status() == 403
    }

    expect fever.extend_to(31).status() == 400
    expect listed() == denied and not denied.contains("extended_at")
    expect fever.deny().body == denied
    expect fever.sam.unexcused_days() == [8, 9, 10, 11]

    _ = fever.approve()
    expect fever.extend_to(10).text_at("status") == "pending"
    expect fever.approve_through(10).status() == 200
    expect fever.sam.unexcused_days() == [11]
  })
}

test "an approved excuse that's extended is one of the guardian's 200 waiting" {
  with_server(() => {
    fever = fall_ill()
    approved = fever.approve().body
    waiting = List.filled_by(200, _ => fever.sam.send_excuse(sep(14), sep(14)))
    expect fever.extend_to(10).status() == 409 and listed() == approved

    other = Fever { ..fever, excuse: waiting[0] }
    expect other.extend_to(15).status() == 200
    _ = other.deny()
    expect fever.extend_to(10).status() == 200
    one_more = excuse_json(fever.sam.student, sep(14), sep(14))
    expect fever.sam.guardian.client.post("/excuses", one_more).status() == 409
  })
}

test "of two extensions that race, the later date wins" {
  with_server(() => {
    fever = fall_ill()
    statuses = simulate(only: [], () => tasks.map_index(2, i => fever.extend_to(10 + i).status()))
    expect statuses == [200, 200] or statuses == [409, 200]
    expect office().get("/excuses").text_at("items.0.through") == sep(11)
  })
}

test "an approval that races with an extension never covers the added days" {
  with_server(() => {
    fever = fall_ill()
    statuses = simulate(only: [], () => tasks.map_index(2, i => {
      if i == 0 { fever.approve_through(8).status() } else { fever.extend_to(10).status() }
    }))

    shown = office().get("/excuses")
    expect shown.text_at("items.0.through") == sep(10)
    expect shown.text_at("items.0.status") == "pending"
    if statuses == [200, 200] {
      expect fever.sam.unexcused_days() == [9, 10, 11]
    } else {
      expect statuses == [409, 200] and fever.sam.unexcused_days() == [8, 9, 10, 11]
    }
  })
}

test "an extension that races with its guardian's removal is saved first or not at all" {
  with_server(() => {
    fever = fall_ill()
    seen = simulate(only: [], () => tasks.map_index(2, i => {
      if i == 0 { return fever.extend_to(10).status() == 200 }

      fever.remove_gil()
      listed().contains("extended_at")
    }))

    expect seen[0] == seen[1]
  })
}

test "whatever fails, an acknowledged extension is kept, and excuses nothing by itself" {
  with_server(() => {
    fever = fall_ill()
    _ = fever.approve()
    reply = simulate(() => fever.extend_to(10))

    shown = office().get("/excuses")
    is_saved = shown.text_at("items.0.through") == sep(10)
    expect is_saved or reply.end is not :status(200)
    expect shown.text_at("items.0.status") == if is_saved { "pending" } else { "approved" }
    expect fever.sam.unexcused_days() == [9, 10, 11] and fever.sam.alerts() == "1 open 08-11"
  })
}

test "if an extension is approved and denied at the same time, just one of those happens" {
  with_server(() => {
    fever = fall_ill()
    _ = fever.approve()
    expect fever.extend_to(10).status() == 200
    statuses = simulate(only: [], () => tasks.map_index(2, i => {
      reply = if i == 0 {
        fever.approve_through(10)
      } else {
        deny_extension(office(), fever.excuse)
      }

      reply.status()
    }))

    expect office().get("/excuses").text_at("items.0.status") == "approved"
    if statuses == [200, 409] {
      expect fever.sam.unexcused_days() == [11] and not listed().contains("denied_through")
    } else {
      expect statuses == [409, 200] and fever.sam.unexcused_days() == [9, 10, 11]
    }
  })
}

test "whatever fails, an extension is denied whole or not at all, and the approved days stand" {
  with_server(() => {
    fever = fall_ill()
    _ = fever.approve()
    waiting = fever.extend_to(10).body
    reply = simulate(() => deny_extension(office(), fever.excuse))

    shown = office().get("/excuses")
    if listed() == waiting {
      expect reply.end is not :status(200)
    } else {
      expect shown.text_at("items.0.through") == sep(8)
      expect shown.text_at("items.0.denied_through") == sep(10)
    }

    expect fever.sam.unexcused_days() == [9, 10, 11] and fever.sam.alerts() == "1 open 08-11"
  })
}

// The last release without extensions wrote these, by the steps of `fall_ill`. In the second, the
// office then approved the excuse.
const journal_with_pending: [u8] = embed "old_data/pending_excuse.1"
const journal_with_approved: [u8] = embed "old_data/approved_excuse.1"

fn saved_fever() -> Fever {
  users = List.filled_by(3, i => sign_in_again(office().get("/people").text_at("items.{i}.id")))
  class = office().get("/classes").text_at("items.0.id")
  student = office().get("/students").text_at("items.0.id")
  Fever {
    sam: School { teacher: users[0], guardian: users[1], student, class, month: sep },
    gwen: users[2],
    excuse: office().get("/excuses").text_at("items.0.id"),
  }
}

test "an excuse that an earlier release saved can be extended" {
  with_server_on([("data/state.1", journal_with_pending)], () => extend_and_approve(saved_fever()))
}

test "an approval that an earlier release saved covers just the dates that were first sent" {
  with_server_on([("data/state.1", journal_with_approved)], () => {
    fever = saved_fever()
    expect office().get("/excuses").text_at("items.0.status") == "approved"
    expect fever.extend_to(10).text_at("approved_through") == sep(8)
    expect fever.sam.unexcused_days() == [9, 10, 11] and fever.sam.alerts() == "1 open 08-11"

    expect fever.approve_through(10).status() == 200
    expect fever.sam.unexcused_days() == [11] and fever.sam.alerts() == "1 withdrawn 08-11"
  })
}

// The last release without /deny-extension wrote this journal, and listed its excuses like this.
// After `fall_ill`, the office approved the excuse, and Gil extended it through the 11th. He sent
// another for the 14th, which the office denied, and extended that through the 15th.
const journal_with_extended: [u8] = embed "old_data/extended_excuses.1"
const listed_with_extended: [u8] = embed "old_data/extended_excuses.json"

test "extensions that an earlier release saved are listed as before, and can be decided" {
  with_server_on([("data/state.1", journal_with_extended)], () => {
    fever = saved_fever()
    for client in [office(), fever.sam.guardian.client] {
      expect client.get("/excuses").body.bytes == listed_with_extended
    }

    reply = fever.deny_extension()
    expect reply.text_at("status") == "approved" and reply.text_at("through") == sep(8)
    expect reply.text_at("denied_through") == sep(11)

    second = Fever { ..fever, excuse: office().get("/excuses").text_at("items.1.id") }
    expect outcome(second.extend_to(16)) == "409 excuse_denied"
    expect outcome(second.approve_through(14)) == "409 excuse_changed"
    expect_no_added_days(second)
    expect second.approve_through(15).status() == 200
    fever.sam.miss([14, 15])
    expect fever.sam.unexcused_days() == [9, 10, 11]
  })
}
