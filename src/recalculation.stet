// Brings the tallies and alerts up to date with whatever a change edited. It runs as part of every
// change, so no route can forget it, and a crash can't save an edit without its alerts.
import time { Date }
import server/store
import ./daily
import ./excuse_life { Letter }
import ./history
import ./runs { Absence }
import ./state { SavedAlert, State }
import ./unexcused

pub fn run(before: State, edit after: State, now: Moment) {
  claim identical(after, State {
    ..old after,
    tallies: after.tallies,
    alerts: after.alerts,
    review_dates: after.review_dates,
  })

  var students = students_affected_by_calendar(before, after)
  for (student, date) in stale_days(before, after) {
    update_tally(edit after, student, date)
    students.add(student)
  }

  if students.is_empty() { return }

  school_days = after.days.all().keys()
  for student in students {
    revise_alerts(edit after, student, school_days, now)
    hand_over_review_dates(edit after, student)
  }
}

fn update_tally(edit state: State, student: Str, date: Date) {
  claim identical(state, State { ..old state, tallies: state.tallies })
  claim if daily.tally(daily.periods(old state, student, date)) returns shown {
    state.tallies.row((student, date)) == if shown.unexcused == 0 { none } else { some(shown) }
  }

  tally = daily.tally(daily.periods(state, student, date))
  if tally.unexcused > 0 {
    state.tallies.put((student, date), tally)
  } else {
    state.tallies.remove((student, date))
  }
}

fn changed_keys<K: store.SavedKey, V: Copy + Owned + Equal, By: store.Indexes<K, V>>(
  before: store.Table<K, V, store.InMemory, By>,
  after: store.Table<K, V, store.InMemory, By>,
) -> List<K> {
  var keys = List<K>()
  _ = after.all_changes(before, (key, _, _) => {
    keys.push(key)
    true
  })

  keys
}

// Returns each student and date whose minutes may have changed. Only a day with a mark can have
// missed any.
fn stale_days(before: State, after: State) -> Set<(Text, Date)> {
  var marks = changed_keys(before.period_marks, after.period_marks)
  for id in changed_keys(before.excuses, after.excuses) {
    // The rules go on to refuse a change that removes or rewrites an excuse.
    excuse = after.excuses.get(id) else continue
    (was, now) = (before.excuses.get(id)?.approved_through(), excuse.approved_through())
    if was == now { continue }

    Letter { student, from, .. } = excuse.letter
    through = [was, now].filter_map(last => last).max() else panic("they can't both be none")
    marks.append(after.period_marks.all().from((student, from)).through((student, through)).keys())
  }

  for (student, from) in changed_keys(before.schedules, after.schedules) {
    marks.append(after.period_marks.all().under(student).from((student, from)).keys())
  }

  for date in changed_keys(before.days, after.days) {
    for student in after.students.all().keys() {
      marks.append(after.period_marks.all().under((student, date)).keys())
    }
  }

  Set.of(marks.map(((student, date, _)) => (student, date)))
}

// A school day or a policy affects the windows and the stretches that end from its date on. Those
// end on a day with a mark, which for a stretch may be excused.
fn students_affected_by_calendar(before: State, after: State) -> Set<Text> {
  dates = changed_keys(before.days, after.days) + changed_keys(before.policies, after.policies)
  first = dates.min() else return Set()
  Set.of(after.students.all().keys().filter(student => {
    after.period_marks.all().under(student).from((student, first)).limit(1).count() > 0
  }))
}

spec fn are_in_order(days: [Date]) -> Bool {
  every i in 0..days.size {
    every j in 0..i { days[j] < days[i] }
  }
}

// Returns the first of the `length` school days that end with `last`, or the first that there is.
fn window_start(school_days: [Date], last: Date, length: Int) -> Date {
  claim every at in 0..school_days.size {
    if are_in_order(school_days) and school_days[at] == last and length >= 1 {
      school_days[..at + 1].last_items(length).first() == some(result)
    }
  }

  school_days[max(school_days.partition_point(day => day <= last) - length, 0)]
}

// Goes through the student's whole history, so it doesn't matter how long ago the edited day was.
fn revise_alerts(edit state: State, student: Str, school_days: [Date], now: Moment) {
  absences = unexcused.days_with_rules(state, student).map(((date, rule)) => Absence {
    day: date.day_number(),
    window_start: window_start(school_days, date, rule.window_days).day_number(),
    too_many: rule.unexcused_days,
  })

  saved = state.alerts.all().under(student).values()
  revised = history.for_absences(
    saved.map(each => each.alert),
    absences,
    day => daily.status(state, student, Date.from_day_number(day)),
  )

  for at, alert in revised {
    if saved.get(at)?.alert == some(alert) { continue }

    raised_at = saved.get(at)?.raised_at else now
    state.alerts.put((student, at + 1), SavedAlert { alert, raised_at, changed_at: now })
  }
}

// The alert that's kept in a merge gets the earliest of the review dates, and the others have none.
fn hand_over_review_dates(edit state: State, student: Str) {
  for (key, date) in state.review_dates.all().under(student).to_list() {
    alert = state.alerts.get(key)?.alert else panic("alerts are never removed")
    if alert.status is not :merged { continue }

    holder = state.holder_of(student, alert)
    own = state.review_dates.get((student, holder))
    if own is none or own is some(later) and date < later {
      state.review_dates.put((student, holder), date)
    }

    state.review_dates.remove(key)
  }
}
