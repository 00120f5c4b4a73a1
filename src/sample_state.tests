// Rows and states, made by hand, for the tests that don't run the server.
import json
import time { Date }
import ./excuse_life { Decision, Excuse, Extension, Letter }
import ./history { Alert, AlertStatus }
import ./recalculation
import ./rollup { Thresholds }
import ./runs
import ./state {
  AlertRule, Class, FollowUp, Marking, Period, Person, Policy, SavedAlert, Schedule, SchoolDay,
  State, Student,
}

pub fn date(day: Int) -> Date { Date.of(2027, 2, day) else panic("that's a date") }

// These lie on both sides of 1970, a new year, a leap day and a carry in the day number's low byte.
const odd_texts: List<Text> = [
  "0000-01-01", "0026-09-01", "1969-12-31", "1970-01-01", "1970-09-13", "1970-09-14",
  "2026-12-31", "2027-01-01", "2028-02-29", "2028-03-01", "9999-12-31",
]

pub fn odd_dates() -> List<Date> { odd_texts.map(text => json.decode<Date>(json.quote(text))) }

pub const usual_day = SchoolDay { periods: [Period { name: "1", minutes: 50 }] }

pub const usual_policy = Policy {
  thresholds: Thresholds { tardy_minutes: 10, half_day_percent: 25, absent_percent: 50 },
  alert: AlertRule { window_days: 5, unexcused_days: 3 },
}

pub fn excuse_by(by: Str) -> Excuse {
  letter = Letter {
    student: "sam",
    from: date(2),
    through: date(2),
    periods: none,
    reason: "A fever",
    by,
    at: Moment.epoch(),
  }

  Excuse { letter, decision: none }
}

pub fn extended(excuse: Excuse, day: Int) -> Excuse {
  Excuse { ..excuse, extension: Extension { through: date(day), at: Moment.epoch() } }
}

pub fn decided(excuse: Excuse, is_approved: Bool) -> Excuse {
  extended_through = excuse.extension?.through
  Excuse {
    ..excuse,
    decision: Decision { is_approved, by: "office", at: Moment.epoch(), extended_through },
  }
}

pub fn denied_back_to(excuse: Excuse, day: Int) -> Excuse {
  extension = Extension { through: date(day), at: Moment.epoch(), denied_through: excuse.through() }
  Excuse { ..excuse, extension }
}

pub fn alert(first: Int, last: Int, status: AlertStatus = :withdrawn) -> SavedAlert {
  span = runs.Span { first: date(first).day_number(), last: date(last).day_number() }
  SavedAlert {
    alert: Alert { span, status },
    raised_at: Moment.epoch(),
    changed_at: Moment.epoch(),
  }
}

pub fn follow_up_by(by: Str) -> FollowUp {
  FollowUp {
    note: "No answer",
    days: [],
    review_on: none,
    alert: 1,
    alert_status: :open,
    by,
    at: Moment.epoch(),
  }
}

pub fn school() -> State {
  var state = State {}
  state.people.put("tess", Person { name: "Tess", role: :teacher, token_hash: "a1" })
  state.students.put("sam", Student { name: "Sam", guardians: ["gil"] })
  state.classes.put("art", Class { name: "Art", period: "1", teacher: "tess" })
  state.classes.put("band", Class { name: "Band", period: "1", teacher: "uma" })
  state.policies.put(date(2), usual_policy)
  state.days.put(date(2), usual_day)
  state.schedules.put(("sam", date(2)), Schedule { classes: ["art"] })
  state.schedules.put(("zoe", date(2)), Schedule { classes: ["art"] })
  state.schedules.put(("zoe", date(3)), Schedule { classes: ["band"] })
  state.period_marks.put(("sam", date(2), "1"), Marking {
    mark: :absent,
    by: "tess",
    at: Moment.epoch(),
  })

  state.excuses.put("first", excuse_by("gil"))
  state.alerts.put(("sam", 1), alert(2, 4))
  state.follow_ups.put(("sam", 1), follow_up_by("office"))
  state.review_dates.put(("sam", 1), date(9))
  state
}

pub fn recalculated(before: State, make_edit: fn(edit State)) -> State {
  var after = copy before
  make_edit(edit after)
  recalculation.run(before, edit after, Moment.epoch())
  after
}

pub const longer_window = Policy {
  ..usual_policy,
  alert: AlertRule { window_days: 6, unexcused_days: 3 },
}

// Sam missed the 2nd, the 3rd and the 8th. The 5th is a holiday, so those just fit in the window of
// six days that begins to apply on the 8th.
pub fn school_with_open_alert() -> State {
  recalculated(State {}, state => {
    state = school()
    state.policies.put(date(8), longer_window)
    for day in [3, 4, 6, 7, 8] { state.days.put(date(day), usual_day) }
    for day in [3, 8] {
      state.period_marks.put(("sam", date(day), "1"), Marking {
        mark: :absent,
        by: "tess",
        at: Moment.epoch(),
      })
    }
  })
}
