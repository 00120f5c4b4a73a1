import json
import server/scenarios { becomes_true, checkpoint, start }
import ./school { enroll, office, School, sign_in_again, with_server_on }
import ./state { Class, Schedule }
import ./september { sep }

// The last release to save marks by class wrote this, for the school in moves.tests. Sam, Zoe and
// Kit each missed Math A on the 7th to the 11th, and were then moved to Math B from the 7th. There,
// Sam and Kit were 10 minutes late on the 7th, and Zoe missed the 14th to the 16th, which gave her
// a second alert. Last, Kit was moved back.
const old_journal: [u8] = embed "old_data/state.1"

// Returns Sam, Zoe and Kit, in Uma's Math B.
fn saved_students() -> List<School> {
  (people, classes) = (office().get("/people"), office().get("/classes"))
  uma = sign_in_again(people.text_at("items.1.id"))
  gil = sign_in_again(people.text_at("items.2.id"))
  List.filled_by(3, i => School {
    teacher: uma,
    guardian: gil,
    student: office().get("/students").text_at("items.{i}.id"),
    class: classes.text_at("items.1.id"),
    short_class: classes.text_at("items.2.id"),
    month: sep,
  })
}

test "the marks that an earlier release's move left behind count again" with scenarios {
  with_server_on([("data/state.1", old_journal)], () => {
    sam = saved_students()[0]
    expect sam.statuses() == "tardy absent absent absent absent present present present"

    expect sam.mark(sep(14), "absent").status() == 204
    expect sam.alerts() == "1 open 07-14"
    expect office().get("/alerts?student={sam.student}").json_at("items.0.unexcused_days")
      == json.encode([8, 9, 10, 11, 14].map(sep))
  })
}

test "of two old marks for a period, neither a move nor a correction brings back the other"
    with scenarios {
  with_server_on([("data/state.1", old_journal)], () => {
    kit = saved_students()[2]
    alerts = office().get("/alerts").body
    expect enroll(kit.student, sep(7), [kit.class, kit.short().class]).status() == 200
    expect kit.statuses() == "absent absent absent absent absent present present present"
    expect office().get("/alerts").body == alerts

    expect kit.mark(sep(7), "present").status() == 204
    start([])
    expect kit.statuses() == "present absent absent absent absent present present present"
  })
}

fn is_soon_listening() -> Bool {
  becomes_true(1m, () => office().get("/healthz").end is :status(200))
}

test "whatever fails during the upgrade, the next start finishes it" with scenarios {
  with_server_on([("data/state.1", old_journal)], autostart: false, () => {
    since = checkpoint()

    // A simulation resumes tasks late, so `start` may return before the upgrade has begun.
    simulate(() => {
      start([])
      _ = is_soon_listening()
    })

    // The scene doesn't always restart a server that gave up, as when it was refused its port.
    if not since.exit_codes().is_empty() { start([]) }
    expect is_soon_listening()
    children = saved_students()
    expect children.map(child => child.statuses()) == [
      "tardy absent absent absent absent present present present",
      "absent absent absent absent absent absent absent absent",
      "absent absent absent absent absent present present present",
    ]
    expect children.map(child => child.alerts())
      == ["1 open 07-11", "1 merged 07-11, 2 open 07-16", "1 open 07-11"]
  })
}

type Second = Int where 0 <= it <= 2

// Three classes share period 1, and any of them may have a mark. Each mark is as many minutes late
// as its class's number.
test "each period keeps the old mark in the student's own class, or else the latest" (
  made: [Second?; 4],
) {
  date = Date.of(2026, 9, 7) else panic("that's a date")
  own = each(1..=4)
  var state = State {}, latest: (Int, Int)? = none
  state.schedules.put(("sam", date), Schedule { classes: ["{own}"] })
  for number in 1..=4 {
    period = if number < 4 { "1" } else { "2" }
    state.classes.put("{number}", Class { name: "Math", period, teacher: "tess" })
    second = made[number - 1] else continue
    marking = Marking { mark: :late(number), by: "tess", at: Moment.from_seconds(second) }
    for student in ["sam", "sami"] { state.class_marks.put((student, date, "{number}"), marking) }
    if number < 4 and (latest is none or latest is some((at, _)) and second > at) {
      latest = (second, number)
    }
  }

  before = copy state
  carry_over(edit state, "sam")
  kept = if own < 4 and made[own - 1] is not none { own } else { latest?.1 else 0 }
  expect state.period_marks.get(("sam", date, "1"))
    == before.class_marks.get(("sam", date, "{kept}"))
  expect state.period_marks.get(("sam", date, "2")) == before.class_marks.get(("sam", date, "4"))
  expect state.class_marks.all().to_list() == before.class_marks.all().under("sami").to_list()
}

// The last release without follow-ups wrote this. Sam missed September 8 to 10, then 22 to 24, and
// then the school days between them.
const journal_with_merge: [u8] = embed "old_data/merged_alert.1"

test "alerts that were merged before there were follow-ups open with none" with scenarios {
  with_server_on([("data/state.1", journal_with_merge)], () => {
    alerts = office().get("/alerts")
    expect alerts.int_at("items.size") == 2
    expect alerts.int_at("items.0.number") == 2 and alerts.int_at("items.0.merged_into") == 1
    expect alerts.text_at("items.1.student_name") == "Sam"
    missed = json.encode([8, 9, 10, 11, 14, 15, 16, 17, 18, 21, 22, 23, 24].map(sep))
    expect alerts.json_at("items.1.unexcused_days") == missed
    expect alerts.json_at("items.1.new_days") == missed
    expect alerts.json_at("items.1.attention") == `["new_days"]`
    expect office().get("/alerts/{alerts.text_at("items.1.student")}/1/follow-ups").json_at("items")
      == "[]"
  })
}
