// These tests break each rule in `State.rules` on purpose. The routes never do, so nothing else
// would notice if a rule were weakened or removed.
import ./excuse_life { Decision, Extension }
import ./sample_state {
  alert, date, decided, denied_back_to, excuse_by, extended, follow_up_by, school,
  school_with_open_alert, usual_day, usual_policy,
}

// Returns whether the rules let this user make this edit.
fn is_allowed(user_id: Str, before: State = school(), make_edit: fn(edit State)) -> Bool {
  role = if user_id == "office" { office_role } else { 0 }
  var after = copy before, tx = saved_state.fake_tx(user_id, Moment.epoch(), role)
  make_edit(edit after)
  saved_state.run_rules(before, after, edit tx)
  tx.broken_rule is none
}

test "only the office changes the school's records" {
  user = each("office", "tess", "gil", "")
  expect is_allowed(user, state => state.people.remove("tess")) == (user == "office")
  expect is_allowed(user, state => state.students.remove("sam")) == (user == "office")
  expect is_allowed(user, state => state.classes.put("art", Class {
    name: "Art",
    period: "1",
    teacher: "tom",
  })) == (user == "office")

  expect is_allowed(user, state => state.schedules.remove(("sam", date(2)))) == (user == "office")
  expect is_allowed(user, state => state.days.remove(date(2))) == (user == "office")
  expect is_allowed(user, state => state.policies.put(date(3), usual_policy)) == (user == "office")
}

test "a class stays, in the period that it began in" {
  moved = Class { name: "Art", period: "2", teacher: "tess" }
  expect not is_allowed("office", state => state.classes.put("art", moved))
  expect not is_allowed("office", state => state.classes.remove("art"))
}

test "every school day has a policy" {
  expect not is_allowed("office", state => state.days.put(date(1), usual_day))
  expect not is_allowed("office", state => state.policies.remove(date(2)))
}

test "only a student's teacher for a date and period changes its mark" {
  user = each("office", "tess", "uma", "tom", "gil", "")
  late = Marking { mark: :late(5), by: user, at: Moment.epoch() }
  expect is_allowed(user, state => state.period_marks.put(("sam", date(2), "1"), late))
    == (user == "tess")
  expect is_allowed(user, state => state.period_marks.remove(("sam", date(2), "1")))
    == (user == "tess")

  // Zoe joins Tess's class on the 2nd, and moves to Uma's on the 3rd.
  expect not is_allowed(user, state => state.period_marks.put(("zoe", date(1), "1"), late))
  expect is_allowed(user, state => state.period_marks.put(("zoe", date(2), "1"), late))
    == (user == "tess")
  expect is_allowed(user, state => state.period_marks.put(("zoe", date(3), "1"), late))
    == (user == "uma")
  expect not is_allowed(user, state => state.period_marks.put(("zoe", date(2), "2"), late))
}

test "an old mark is only carried over, and as it was made" {
  by_class: (Text, Date, Text) = ("zoe", date(2), "band")
  by_period: (Text, Date, Text) = ("zoe", date(2), "1")
  made = Marking { mark: :absent, by: "uma", at: Moment.epoch() }
  var before = school()
  before.class_marks.put(by_class, made)

  var after = copy before, tx = saved_state.fake_tx("", Moment.epoch(), 0)
  after.class_marks.remove(by_class)
  after.period_marks.put(by_period, made)
  slip = each(0..5)
  match slip {
    0 => {}
    1 => after.period_marks.remove(by_period)
    2 => after.period_marks.put(by_period, Marking { ..made, by: "tess" })
    3 => after.period_marks.put(("zoe", date(2), "2"), made)
    else => after.class_marks.put(("zoe", date(2), "art"), made)
  }

  saved_state.run_rules(before, after, edit tx)
  expect (tx.broken_rule is none) == (slip == 0)
}

test "an excuse stays as the child's own guardian sent it" {
  user = each("office", "tess", "gil", "")
  expect is_allowed(user, state => state.excuses.put("new", excuse_by(user))) == (user == "gil")
  expect not is_allowed(user, state => state.excuses.put("new", excuse_by("pat")))
  expect not is_allowed(user, state => state.excuses.remove("first"))

  var longer = excuse_by("gil")
  longer.letter.through = date(9)
  expect not is_allowed(user, state => state.excuses.put("first", longer))
}

test "whatever a guardian sends or extends waits for the office" {
  sent = excuse_by("gil")
  excuse = each(sent, decided(sent, true), decided(sent, false))
  var before = school()
  before.excuses.put("first", excuse)
  expect is_allowed("gil", before, state => state.excuses.put("first", extended(excuse, 6)))
    == (excuse.status() is not :denied)
}

test "a guardian has at most 200 excuses waiting" {
  more = each(199, 200)
  is_saved =
    is_allowed("gil", state => for i in 0..more { state.excuses.put("{i}", excuse_by("gil")) })
  expect is_saved == (more == 199)
}

test "only the office decides on an excuse" {
  user = each("office", "tess", "gil", "")
  approved = Excuse {
    ..excuse_by("gil"),
    decision: Decision { is_approved: true, by: user, at: Moment.epoch() },
  }

  expect is_allowed(user, state => state.excuses.put("first", approved)) == (user == "office")
  expect not is_allowed(user, state => state.excuses.put("new", approved))
}

test "the office approves just the dates that were asked for" {
  var before = school()
  before.excuses.put("first", extended(excuse_by("gil"), 5))
  day = each(4..=6)
  approved = extended(decided(extended(excuse_by("gil"), day), true), 5)
  expect is_allowed("office", before, state => state.excuses.put("first", approved)) == (day == 5)
}

test "only its sender extends an excuse, to a later date, while the child is theirs" {
  (user, is_theirs) = (each("office", "tess", "gil", "gwen", ""), each(false, true))
  var before = school()
  guardians: Guardians = if is_theirs { ["gwen", "gil"] } else { ["gwen"] }
  before.students.put("sam", Student { name: "Sam", guardians })
  before.excuses.put("first", extended(excuse_by("gil"), 5))

  longer = extended(excuse_by("gil"), 6)
  expect is_allowed(user, before, state => state.excuses.put("first", longer))
    == (user == "gil" and is_theirs)
  expect not is_allowed(user, before, state => state.excuses.put("new", longer))

  var restamped = excuse_by("gil")
  restamped.extension = Extension { through: date(5), at: Moment.epoch() + 1s }
  for bad in [excuse_by("gil"), extended(excuse_by("gil"), 4), restamped] {
    expect not is_allowed(user, before, state => state.excuses.put("first", bad))
  }
}

test "an extension changes nothing else about an excuse" {
  var longer = extended(excuse_by("gil"), 6)
  slip = each(0..6)
  match slip {
    0 => {}
    1 => longer.letter.student = "zoe"
    2 => longer.letter.from = date(1)
    3 => longer.letter.periods = ["1"]
    4 => longer.letter.reason = "A cough"
    else => longer = decided(longer, true)
  }

  expect is_allowed("gil", state => state.excuses.put("first", longer)) == (slip == 0)
}

test "only the office denies an extension, which takes off just the days that weren't approved" {
  user = each("office", "tess", "gil", "")
  waiting = extended(decided(extended(excuse_by("gil"), 4), true), 6)
  var before = school(), denied = denied_back_to(waiting, 4)
  before.excuses.put("first", waiting)
  slip = each(0..8)
  match slip {
    0 => {}
    1 => denied = denied_back_to(waiting, 3)
    2 => denied = denied_back_to(waiting, 5)
    3 => denied = denied_back_to(waiting, 7)
    4 => denied = extended(waiting, 4)
    5 => denied = decided(denied, false)
    6 => if edit denied.extension is some(extension) { extension.at += 1s }
    else => before.excuses.put("first", extended(excuse_by("gil"), 6))
  }

  expect is_allowed(user, before, state => state.excuses.put("first", denied))
    == (user == "office" and slip == 0)
}

test "an alert keeps its days, and no new alert has any of them" {
  expect is_allowed("tess", state => state.alerts.put(("sam", 1), alert(2, 5)))
  expect not is_allowed("tess", state => state.alerts.put(("sam", 1), alert(3, 5)))
  expect not is_allowed("office", state => state.alerts.remove(("sam", 1)))
  expect is_allowed("tess", state => state.alerts.put(("sam", 2), alert(5, 7)))
  expect not is_allowed("tess", state => state.alerts.put(("sam", 2), alert(4, 7)))
}

test "a change of policy merges no alerts unless the office says that it may" {
  (is_policy_changed, consenter) = (each(false, true), each("office", "another", ""))
  var before = school()
  before.alerts.put(("sam", 2), alert(6, 8))
  before.merge_consents.put("office", 1)  // An earlier request's consent doesn't count.
  is_saved = is_allowed("office", before, state => {
    if is_policy_changed { state.policies.put(date(9), usual_policy) }
    if consenter != "" { state.merge_consents.put(consenter, 2) }
    state.alerts.put(("sam", 1), alert(2, 8))
    state.alerts.put(("sam", 2), alert(6, 8, :merged))
  })

  expect is_saved == (not is_policy_changed or consenter == "office")
}

test "neither an alert nor a tally can be edited against the marks" {
  before = school_with_open_alert()
  var after = copy before
  match each(0..4) {
    0 => after.alerts.put(("sam", 1), alert(2, 8, :withdrawn))
    1 => after.alerts.put(("sam", 2), alert(10, 12, :open))
    2 => after.tallies.put(("sam", date(4)), Tally { scheduled: 50, missed: 5, unexcused: 5 })
    else => {
      after.tallies.remove(("sam", date(3)))
      after.alerts.put(("sam", 1), alert(2, 8, :withdrawn))
    }
  }

  var tx = saved_state.fake_tx("office", Moment.epoch(), office_role)
  saved_state.run_rules(before, after, edit tx)
  expect tx.broken_rule is some(rule) and "{rule}".contains("the open alerts match")
}

test "a follow-up stays as the office saved it, on an alert" {
  user = each("office", "tess", "gil", "")
  own = follow_up_by(user)
  expect is_allowed(user, state => state.follow_ups.put(("sam", 2), own)) == (user == "office")
  expect not is_allowed(user, state => state.follow_ups.put(("sam", 2), follow_up_by("pat")))
  expect not is_allowed(user, state => state.follow_ups.put(("zoe", 1), own))
  expect not is_allowed(user, state => state.follow_ups.remove(("sam", 1)))

  reworded = FollowUp { ..own, note: "Spoke to Gil" }
  expect not is_allowed(user, state => state.follow_ups.put(("sam", 1), reworded))
}

test "only a follow-up puts off or clears a review date" {
  (is_followed_up, is_cleared) = (each(false, true), each(false, true))
  is_saved = is_allowed("office", state => {
    if is_followed_up { state.follow_ups.put(("sam", 2), follow_up_by("office")) }
    state.review_dates.put(("sam", 1), date(10))
    if is_cleared { state.review_dates.remove(("sam", 1)) }
  })

  expect is_saved == is_followed_up
}
