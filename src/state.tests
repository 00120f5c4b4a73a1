// These tests break each rule in `State.rules` on purpose. The routes never do, so nothing else
// would notice if a rule were weakened or removed.
import ./daily
import ./runs

fn date(day: Int) -> Date { Date.of(2027, 2, day) else panic("that's a date") }

const usual_day = SchoolDay { periods: [Period { name: "1", minutes: 50 }] }

const usual_policy = Policy {
  thresholds: Thresholds { tardy_minutes: 10, half_day_percent: 25, absent_percent: 50 },
  alert: AlertRule { window_days: 5, unexcused_days: 3 },
}

fn excuse_by(by: Str) -> Excuse {
  letter = Letter {
    student: "sam",
    from: date(2),
    through: date(2),
    periods: none,
    reason: "A fever",
    by,
    at: Moment.epoch(),
  }

  Excuse { letter, decision: none }
}

fn alert(first: Int, last: Int, status: history.Status = :withdrawn) -> SavedAlert {
  span = runs.Span { first: date(first).day_number(), last: date(last).day_number() }
  SavedAlert {
    alert: Alert { span, status },
    raised_at: Moment.epoch(),
    changed_at: Moment.epoch(),
  }
}

fn follow_up_by(by: Str) -> FollowUp {
  FollowUp {
    note: "No answer",
    days: [],
    review_on: none,
    alert: 1,
    alert_status: :open,
    by,
    at: Moment.epoch(),
  }
}

fn school() -> State {
  var state = State {}
  state.people.put("tess", Person { name: "Tess", role: :teacher, token_hash: "a1" })
  state.students.put("sam", Student { name: "Sam", guardians: ["gil"] })
  state.classes.put("art", Class { name: "Art", period: "1", teacher: "tess" })
  state.classes.put("band", Class { name: "Band", period: "1", teacher: "uma" })
  state.policies.put(date(2), usual_policy)
  state.days.put(date(2), usual_day)
  state.schedules.put(("sam", date(2)), Schedule { classes: ["art"] })
  state.schedules.put(("zoe", date(2)), Schedule { classes: ["art"] })
  state.schedules.put(("zoe", date(3)), Schedule { classes: ["band"] })
  state.period_marks.put(("sam", date(2), "1"), Marking {
    mark: :absent,
    by: "tess",
    at: Moment.epoch(),
  })

  state.excuses.put("first", excuse_by("gil"))
  state.alerts.put(("sam", 1), alert(2, 4))
  state.follow_ups.put(("sam", 1), follow_up_by("office"))
  state.review_dates.put(("sam", 1), date(9))
  state
}

// Returns whether the rules let this user make this edit.
fn is_allowed(user_id: Str, before: State = school(), make_edit: fn(edit State)) -> Bool {
  role = if user_id == "office" { office_role } else { 0 }
  var after = copy before, tx = saved_state.fake_tx(user_id, Moment.epoch(), role)
  make_edit(edit after)
  saved_state.run_rules(before, after, edit tx)
  tx.broken_rule is none
}

test "only the office changes the school's records" {
  user = each("office", "tess", "gil", "")
  expect is_allowed(user, state => state.people.remove("tess")) == (user == "office")
  expect is_allowed(user, state => state.students.remove("sam")) == (user == "office")
  expect is_allowed(user, state => state.classes.put("art", Class {
    name: "Art",
    period: "1",
    teacher: "tom",
  })) == (user == "office")

  expect is_allowed(user, state => state.schedules.remove(("sam", date(2)))) == (user == "office")
  expect is_allowed(user, state => state.days.remove(date(2))) == (user == "office")
  expect is_allowed(user, state => state.policies.put(date(3), usual_policy)) == (user == "office")
}

test "every school day has a policy" {
  expect not is_allowed("office", state => state.days.put(date(1), usual_day))
  expect not is_allowed("office", state => state.policies.remove(date(2)))
}

test "only a student's teacher for a date and period changes its mark" {
  user = each("office", "tess", "uma", "tom", "gil", "")
  late = Marking { mark: :late(5), by: user, at: Moment.epoch() }
  expect is_allowed(user, state => state.period_marks.put(("sam", date(2), "1"), late))
    == (user == "tess")
  expect is_allowed(user, state => state.period_marks.remove(("sam", date(2), "1")))
    == (user == "tess")

  // Zoe joins Tess's class on the 2nd, and moves to Uma's on the 3rd.
  expect not is_allowed(user, state => state.period_marks.put(("zoe", date(1), "1"), late))
  expect is_allowed(user, state => state.period_marks.put(("zoe", date(2), "1"), late))
    == (user == "tess")
  expect is_allowed(user, state => state.period_marks.put(("zoe", date(3), "1"), late))
    == (user == "uma")
  expect not is_allowed(user, state => state.period_marks.put(("zoe", date(2), "2"), late))
}

test "an old mark is only carried over, and as it was made" {
  by_class: (Text, Date, Text) = ("zoe", date(2), "band")
  by_period: (Text, Date, Text) = ("zoe", date(2), "1")
  made = Marking { mark: :absent, by: "uma", at: Moment.epoch() }
  var before = school()
  before.class_marks.put(by_class, made)

  var after = copy before, tx = saved_state.fake_tx("", Moment.epoch(), 0)
  after.class_marks.remove(by_class)
  after.period_marks.put(by_period, made)
  slip = each(0..5)
  match slip {
    0 => {}
    1 => after.period_marks.remove(by_period)
    2 => after.period_marks.put(by_period, Marking { ..made, by: "tess" })
    3 => after.period_marks.put(("zoe", date(2), "2"), made)
    else => after.class_marks.put(("zoe", date(2), "art"), made)
  }

  saved_state.run_rules(before, after, edit tx)
  expect (tx.broken_rule is none) == (slip == 0)
}

test "an excuse stays as the child's own guardian sent it" {
  user = each("office", "tess", "gil", "")
  expect is_allowed(user, state => state.excuses.put("new", excuse_by(user))) == (user == "gil")
  expect not is_allowed(user, state => state.excuses.put("new", excuse_by("pat")))
  expect not is_allowed(user, state => state.excuses.remove("first"))

  var longer = excuse_by("gil")
  longer.letter.through = date(9)
  expect not is_allowed(user, state => state.excuses.put("first", longer))
}

fn extended(excuse: Excuse, day: Int) -> Excuse {
  Excuse { ..excuse, extension: Extension { through: date(day), at: Moment.epoch() } }
}

test "only its sender extends an excuse, to a later date, while the child is theirs" {
  (user, is_theirs) = (each("office", "tess", "gil", "gwen", ""), each(false, true))
  var before = school()
  guardians: Guardians = if is_theirs { ["gwen", "gil"] } else { ["gwen"] }
  before.students.put("sam", Student { name: "Sam", guardians })
  before.excuses.put("first", extended(excuse_by("gil"), 5))

  longer = extended(excuse_by("gil"), 6)
  expect is_allowed(user, before, state => state.excuses.put("first", longer))
    == (user == "gil" and is_theirs)
  expect not is_allowed(user, before, state => state.excuses.put("new", longer))

  var restamped = excuse_by("gil")
  restamped.extension = Extension { through: date(5), at: Moment.epoch() + 1s }
  for bad in [excuse_by("gil"), extended(excuse_by("gil"), 4), restamped] {
    expect not is_allowed(user, before, state => state.excuses.put("first", bad))
  }
}

test "an extension changes nothing else about an excuse" {
  var longer = extended(excuse_by("gil"), 6)
  slip = each(0..6)
  match slip {
    0 => {}
    1 => longer.letter.student = "zoe"
    2 => longer.letter.from = date(1)
    3 => longer.letter.periods = ["1"]
    4 => longer.letter.reason = "A cough"
    else => longer = decided(longer, true)
  }

  expect is_allowed("gil", state => state.excuses.put("first", longer)) == (slip == 0)
}

test "whatever a guardian sends or extends waits for the office" {
  sent = excuse_by("gil")
  excuse = each(sent, decided(sent, true), decided(sent, false))
  var before = school()
  before.excuses.put("first", excuse)
  expect is_allowed("gil", before, state => state.excuses.put("first", extended(excuse, 6)))
    == (excuse.status() is not :denied)
}

test "the office approves just the dates that were asked for" {
  var before = school()
  before.excuses.put("first", extended(excuse_by("gil"), 5))
  day = each(4..=6)
  approved = extended(decided(extended(excuse_by("gil"), day), true), 5)
  expect is_allowed("office", before, state => state.excuses.put("first", approved)) == (day == 5)
}

fn denied_back_to(excuse: Excuse, day: Int) -> Excuse {
  extension = Extension { through: date(day), at: Moment.epoch(), denied_through: excuse.through() }
  Excuse { ..excuse, extension }
}

test "only the office denies an extension, which takes off just the days that weren't approved" {
  user = each("office", "tess", "gil", "")
  waiting = extended(decided(extended(excuse_by("gil"), 4), true), 6)
  var before = school(), denied = denied_back_to(waiting, 4)
  before.excuses.put("first", waiting)
  slip = each(0..8)
  match slip {
    0 => {}
    1 => denied = denied_back_to(waiting, 3)
    2 => denied = denied_back_to(waiting, 5)
    3 => denied = denied_back_to(waiting, 7)
    4 => denied = extended(waiting, 4)
    5 => denied = decided(denied, false)
    6 => if edit denied.extension is some(extension) { extension.at += 1s }
    else => before.excuses.put("first", extended(excuse_by("gil"), 6))
  }

  expect is_allowed(user, before, state => state.excuses.put("first", denied))
    == (user == "office" and slip == 0)
}

test "only the office decides on an excuse" {
  user = each("office", "tess", "gil", "")
  approved = Excuse {
    ..excuse_by("gil"),
    decision: Decision { is_approved: true, by: user, at: Moment.epoch() },
  }

  expect is_allowed(user, state => state.excuses.put("first", approved)) == (user == "office")
  expect not is_allowed(user, state => state.excuses.put("new", approved))
}

test "a guardian has at most 200 excuses waiting" {
  more = each(199, 200)
  is_saved =
    is_allowed("gil", state => for i in 0..more { state.excuses.put("{i}", excuse_by("gil")) })
  expect is_saved == (more == 199)
}

test "an alert keeps its days, and no new alert has any of them" {
  expect is_allowed("tess", state => state.alerts.put(("sam", 1), alert(2, 5)))
  expect not is_allowed("tess", state => state.alerts.put(("sam", 1), alert(3, 5)))
  expect not is_allowed("office", state => state.alerts.remove(("sam", 1)))
  expect is_allowed("tess", state => state.alerts.put(("sam", 2), alert(5, 7)))
  expect not is_allowed("tess", state => state.alerts.put(("sam", 2), alert(4, 7)))
}

test "a change of policy merges no alerts unless the office says that it may" {
  (is_policy_changed, consenter) = (each(false, true), each("office", "another", ""))
  var before = school()
  before.alerts.put(("sam", 2), alert(6, 8))
  before.merge_consents.put("office", 1)  // An earlier request's consent doesn't count.
  is_saved = is_allowed("office", before, state => {
    if is_policy_changed { state.policies.put(date(9), usual_policy) }
    if consenter != "" { state.merge_consents.put(consenter, 2) }
    state.alerts.put(("sam", 1), alert(2, 8))
    state.alerts.put(("sam", 2), alert(6, 8, :merged))
  })

  expect is_saved == (not is_policy_changed or consenter == "office")
}

test "a follow-up stays as the office saved it, on an alert" {
  user = each("office", "tess", "gil", "")
  own = follow_up_by(user)
  expect is_allowed(user, state => state.follow_ups.put(("sam", 2), own)) == (user == "office")
  expect not is_allowed(user, state => state.follow_ups.put(("sam", 2), follow_up_by("pat")))
  expect not is_allowed(user, state => state.follow_ups.put(("zoe", 1), own))
  expect not is_allowed(user, state => state.follow_ups.remove(("sam", 1)))

  reworded = FollowUp { ..own, note: "Spoke to Gil" }
  expect not is_allowed(user, state => state.follow_ups.put(("sam", 1), reworded))
}

test "only a follow-up puts off or clears a review date" {
  (is_followed_up, is_cleared) = (each(false, true), each(false, true))
  is_saved = is_allowed("office", state => {
    if is_followed_up { state.follow_ups.put(("sam", 2), follow_up_by("office")) }
    state.review_dates.put(("sam", 1), date(10))
    if is_cleared { state.review_dates.remove(("sam", 1)) }
  })

  expect is_saved == is_followed_up
}

test "a class stays, in the period that it began in" {
  moved = Class { name: "Art", period: "2", teacher: "tess" }
  expect not is_allowed("office", state => state.classes.put("art", moved))
  expect not is_allowed("office", state => state.classes.remove("art"))
}

fn recalculated(before: State, make_edit: fn(edit State)) -> State {
  var after = copy before
  make_edit(edit after)
  recalculation.run(before, edit after, Moment.epoch())
  after
}

fn decided(excuse: Excuse, is_approved: Bool) -> Excuse {
  extended_through = excuse.extension?.through
  Excuse {
    ..excuse,
    decision: Decision { is_approved, by: "office", at: Moment.epoch(), extended_through },
  }
}

const longer_window = Policy {
  ..usual_policy,
  alert: AlertRule { window_days: 6, unexcused_days: 3 },
}

// Sam missed the 2nd, the 3rd and the 8th. The 5th is a holiday, so those just fit in the window of
// six days that begins to apply on the 8th.
fn school_with_open_alert() -> State {
  recalculated(State {}, state => {
    state = school()
    state.policies.put(date(8), longer_window)
    for day in [3, 4, 6, 7, 8] { state.days.put(date(day), usual_day) }
    for day in [3, 8] {
      state.period_marks.put(("sam", date(day), "1"), Marking {
        mark: :absent,
        by: "tess",
        at: Moment.epoch(),
      })
    }
  })
}

type Source = marks | excuses | schedules | periods | calendar | policies

// Edits one table of `school_with_open_alert()` so that the alert no longer holds, or undoes that.
fn Source.set(self, edit state: State, is_full: Bool) {
  match self {
    :marks => _ = state.period_marks.update(("sam", date(3), "1"), marking => {
      marking.mark = if is_full { :absent } else { :late(5) }
    })
    :excuses => state.excuses.put("first", decided(excuse_by("gil"), not is_full))
    :schedules if is_full => state.schedules.remove(("sam", date(8)))
    :schedules => state.schedules.put(("sam", date(8)), Schedule { classes: [] })
    :periods if is_full => state.days.put(date(3), usual_day)
    :periods => state.days.remove(date(3))
    :calendar if is_full => state.days.remove(date(5))
    :calendar => state.days.put(date(5), usual_day)
    :policies if is_full => state.policies.put(date(8), longer_window)
    :policies => state.policies.remove(date(8))
  }
}

// `run_rules` would recalculate first, so this calls the audit itself.
test "an edit that opens or withdraws an alert fails the audit unless it's recalculated" {
  source = each(Source.all)
  var before = school_with_open_alert()
  for is_full in [false, true] {
    after = recalculated(before, state => source.set(edit state, is_full))
    expect after.alerts.all().values() == [alert(2, 8, if is_full { :open } else { :withdrawn })]
    expect audit.alerts_match_marks(before, after)

    var stale = copy after
    stale.alerts = copy before.alerts
    expect not audit.alerts_match_marks(before, stale)
    stale.tallies = copy before.tallies
    expect not audit.alerts_match_marks(before, stale)
    before = after
  }
}

test "neither an alert nor a tally can be edited against the marks" {
  before = school_with_open_alert()
  var after = copy before
  match each(0..4) {
    0 => after.alerts.put(("sam", 1), alert(2, 8, :withdrawn))
    1 => after.alerts.put(("sam", 2), alert(10, 12, :open))
    2 => after.tallies.put(("sam", date(4)), Tally { scheduled: 50, missed: 5, unexcused: 5 })
    else => {
      after.tallies.remove(("sam", date(3)))
      after.alerts.put(("sam", 1), alert(2, 8, :withdrawn))
    }
  }

  var tx = saved_state.fake_tx("office", Moment.epoch(), office_role)
  saved_state.run_rules(before, after, edit tx)
  expect tx.broken_rule is some(rule) and "{rule}".contains("the open alerts match")
}

// An earlier release raised an alert for each week of such an absence. Excused days have no tally.
test "alerts that were saved apart in one stretch are joined by the student's next changed mark" {
  absent = Marking { mark: :absent, by: "tess", at: Moment.epoch() }
  var before = school(), approved = excuse_by("gil")
  approved.letter.through = date(9)
  approved.decision = Decision { is_approved: true, by: "office", at: Moment.epoch() }
  before.excuses.put("first", approved)
  for day in 2..=13 { before.days.put(date(day), usual_day) }
  for day in 2..=12 { before.period_marks.put(("sam", date(day), "1"), absent) }
  for day in 10..=12 {
    before.tallies.put(("sam", date(day)), Tally { scheduled: 50, missed: 50, unexcused: 50 })
  }

  for at, first in [2, 6, 10] {
    var saved = alert(first, first + 2, :open)
    if first < 10 { saved.alert.status = :withdrawn }
    before.alerts.put(("sam", at + 1), saved)
  }

  var after = copy before
  after.period_marks.put(("sam", date(13), "1"), Marking { ..absent, mark: :late(5) })
  recalculation.run(before, edit after, Moment.epoch())
  expect after.alerts.all().values().map(saved => saved.alert) == [
    Alert { ..alert(2, 4).alert, status: :merged },
    Alert { ..alert(6, 8).alert, status: :merged },
    alert(2, 12, :open).alert,
  ]
}

// Other writes wait for a recalculation. `school()` lacks its mark's tally, so one would show.
test "an excuse sets off a recalculation only if it's approved, or was" {
  var waiting = excuse_by("gil")
  waiting.letter.periods = ["2"]  // This leaves the mark unexcused.
  versions: List<Excuse> = [waiting, decided(waiting, false), decided(waiting, true)]
  (was, now) = (versions.get(each(-1..3)), each(versions))
  if was == some(now) { return }

  var before = school()
  if was is some(excuse) { before.excuses.put("other", excuse) }
  after = recalculated(before, state => state.excuses.put("other", now))
  expect after.tallies.has(("sam", date(2)))
    == (was?.status() is some(:approved) or now.status() is :approved)
}

test "an extension adds no work until it's approved" {
  var waiting = excuse_by("gil")
  waiting.letter.periods = ["2"]
  excuse = each(waiting, decided(waiting, false), decided(waiting, true))
  var before = school()
  before.excuses.put("first", excuse)
  after = recalculated(before, state => state.excuses.put("first", extended(excuse, 9)))
  expect not after.tallies.has(("sam", date(2)))

  // This is what's read to add up the 3rd.
  third = date(3).day_number()
  expect after.excuses.all_by(it => it.brief).under("sam").from(("sam", third)).count() == 0
  expect after.excuses.all_by(it => it.long).under("sam").from(("sam", third)).count() == 0
}

// Any recalculation might join alerts that an earlier release saved apart.
test "denying an extension sets off no recalculation" {
  var approved = decided(excuse_by("gil"), true)
  approved.letter.periods = ["2"]
  waiting = extended(approved, 9)
  var before = school()
  before.excuses.put("first", waiting)
  after = recalculated(before, state => state.excuses.put("first", denied_back_to(waiting, 2)))
  expect not after.tallies.has(("sam", date(2)))
}

// These lie on both sides of 1970, a new year, a leap day and a carry in the day number's low byte.
const odd_dates: List<Text> = [
  "0000-01-01", "0026-09-01", "1969-12-31", "1970-01-01", "1970-09-13", "1970-09-14",
  "2026-12-31", "2027-01-01", "2028-02-29", "2028-03-01", "9999-12-31",
]

// No proof covers the order of dates in the store, and the model's are all in one month.
test "lookups by date are right in any year" (is_saved: [Bool; 11]) {
  dates = odd_dates.map(text => json.decode<Date>(json.quote(text)))
  var state = State {}, saved = List<(Date, Policy)>()
  for at, day in reverse dates {
    if not is_saved[at] { continue }

    policy = Policy { ..usual_policy, alert: AlertRule { window_days: 2 + at, unexcused_days: 1 } }
    saved.insert(0, (day, policy))
    state.policies.put(day, policy)
    state.days.put(day, usual_day)
    for student in ["sa", "sam", "sami"] {
      state.schedules.put((student, day), Schedule { classes: ["{student} {day}"] })
    }
  }

  expect state.days.all().keys() == saved.map(each => each.0)
  for day in dates {
    begun = saved.filter(each => each.0 <= day)
    expect state.policy_on(day) == begun.last().map(each => each.1)
    expect state.classes_of("sam", day) == begun.last_items(1).map(each => "sam {each.0}")
  }
}

test "an approval reaches just its own days in any year" {
  dates = odd_dates.map(text => json.decode<Date>(json.quote(text)))
  before = recalculated(State {}, state => {
    state.classes.put("art", Class { name: "Art", period: "1", teacher: "tess" })
    state.policies.put(dates[0], usual_policy)
    state.schedules.put(("sam", dates[0]), Schedule { classes: ["art"] })
    for day in dates {
      state.days.put(day, usual_day)
      state.period_marks.put(("sam", day, "1"), Marking {
        mark: :late(5),
        by: "tess",
        at: Moment.epoch(),
      })
    }
  })

  first = each(0..dates.size)
  last = each(first..dates.size)
  var excuse = decided(excuse_by("gil"), true)
  excuse.letter = Letter { ..excuse.letter, from: dates[first], through: dates[last] }
  after = recalculated(before, state => state.excuses.put("first", excuse))
  expect after.tallies.all().keys().map(key => key.1) == dates[..first] + dates[last + 1..]
}

type Offset = Int where 0 <= it <= 40

data Drawn { from: Offset, more_days: Offset, is_approved: Bool, is_other_period: Bool }

// Brief and long excuses are looked up apart, and no proof says that the two lookups miss none.
fn check_lookup(drawn: [Drawn]) {
  dates = List.filled_by(82, i => date(2).plus_days(i) else panic("that's a date"))
  var state = school()
  for day in dates { state.days.put(day, usual_day) }
  for at, each in drawn {
    var excuse = decided(excuse_by("gil"), each.is_approved)
    excuse.letter.from = dates[each.from]
    excuse.letter.through = dates[each.from + each.more_days]
    if each.is_other_period { excuse.letter.periods = ["2"] }
    state.excuses.put("{at}", excuse)
  }

  for at, day in dates {
    expect daily.periods(state, "sam", day)[0].lesson.is_excused == drawn.any(each => {
      each.is_approved
        and not each.is_other_period
        and each.from <= at <= each.from + each.more_days
    })
  }
}

test "an approved excuse of any length is found on each of its days" {
  check_lookup([
    Drawn { from: 20, more_days: each(0..=40), is_approved: true, is_other_period: false },
  ])
}

test "a day is excused just if one of many excuses covers it" (drawn: List<Drawn>) {
  check_lookup(drawn)
}
