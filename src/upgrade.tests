import json
import server/scenarios { as_user }
import ./school { enroll, office, School, sep, User, with_server_on }

// The last release to save marks by class wrote this, for the school in moves.tests. Sam, Zoe and
// Kit each missed Math A on the 7th to the 11th, and were then moved to Math B from the 7th. There,
// Sam and Kit were 10 minutes late on the 7th, and Zoe missed the 14th to the 16th, which gave her
// a second alert. Last, Kit was moved back.
const old_journal: [u8] = embed "old_data/state.1"

// Returns Sam, Zoe and Kit, with Uma's Math B as the long class.
fn saved_students() -> List<School> {
  (people, classes) = (office().get("/people"), office().get("/classes"))
  uma = sign_in_again(people.text_at("items.1.id"))
  gil = sign_in_again(people.text_at("items.2.id"))
  List.filled_by(3, i => School {
    teacher: uma,
    guardian: gil,
    student: office().get("/students").text_at("items.{i}.id"),
    short: classes.text_at("items.2.id"),
    long: classes.text_at("items.1.id"),
  })
}

fn sign_in_again(id: Str) -> User {
  User { id, client: as_user(id).with_login(office().post("/people/{id}/token", "")) }
}

test "the marks that an earlier release's move left behind count again" with scenarios {
  with_server_on([("data/state.1", old_journal)], () => {
    sam = saved_students()[0]
    expect sam.statuses() == "tardy absent absent absent absent present present present"

    expect sam.mark(sam.long, sep(14), "absent").status() == 204
    expect sam.alerts() == "1 open 07-14"
    expect office().get("/alerts?student={sam.student}").json_at("items.0.unexcused_days")
      == json.encode([8, 9, 10, 11, 14].map(sep))
  })
}

test "of two old marks for a period, neither a move nor a correction brings back the other"
    with scenarios {
  with_server_on([("data/state.1", old_journal)], () => {
    kit = saved_students()[2]
    alerts = office().get("/alerts").body
    expect enroll(kit.student, sep(7), [kit.long, kit.short]).status() == 200
    expect kit.statuses() == "absent absent absent absent absent present present present"
    expect office().get("/alerts").body == alerts

    expect kit.mark(kit.long, sep(7), "present").status() == 204
    scenarios.start([])
    expect kit.statuses() == "present absent absent absent absent present present present"
  })
}
