// Checks, for `State.rules`, that a change leaves the open alerts matching the marks and excuses.
//
// This is a second opinion on recalculation.stet. It chooses whom to look at and counts their
// windows by itself, so don't make the two share that code.
import time { Date }
import server/store
import ./daily
import ./runs { Span }
import ./state { Policy, State }

pub fn alerts_match_marks(before: State, after: State) -> Bool {
  tallies_match_marks(before, after) and alerts_match_tallies(before, after)
}

// Whether each tally that the change could affect is what the day's marks and excuses add up to.
fn tallies_match_marks(before: State, after: State) -> Bool {
  var tallied = Set<(Text, Date)>(), marked = Set<(Text, Date)>()
  for_changed(before.tallies, after.tallies, key => tallied.add(key))
  for_changed(
    before.period_marks,
    after.period_marks,
    ((student, date, _)) => marked.add((student, date)),
  )

  // A day that's in both has just been added up by `update_tally`, which is proved. Adding it up
  // again would make a roll take a fifth longer.
  var days = tallied.difference(marked).union(marked.difference(tallied))
  var students = Set<Text>(), dates = List<Date>()
  for_changed(before.schedules, after.schedules, ((student, _)) => students.add(student))
  for_changed(before.days, after.days, date => dates.push(date))
  for_changed(before.excuses, after.excuses, id => {
    if after.excuses.get(id) is some(excuse)
        and excuse.decision != before.excuses.get(id)?.decision {
      students.add(excuse.letter.student)
    }
  })

  for student in students {
    for (_, date, _) in after.period_marks.all().under(student).keys() { days.add((student, date)) }
  }

  for date in dates {
    for student in after.students.all().keys() {
      if after.period_marks.count_under((student, date)) > 0 { days.add((student, date)) }
    }
  }

  days.all(((student, date)) => {
    tally = daily.tally(daily.periods(after, student, date))
    if after.tallies.get((student, date)) is some(saved) {
      saved == tally
    } else {
      tally.unexcused == 0
    }
  })
}

// Whether each student whose windows the change could affect has the right alerts open.
fn alerts_match_tallies(before: State, after: State) -> Bool {
  var students = Set<Text>(), dates = List<Date>()
  for_changed(before.alerts, after.alerts, ((student, _)) => students.add(student))
  for_changed(before.days, after.days, date => dates.push(date))
  for_changed(before.policies, after.policies, date => dates.push(date))
  for_changed(before.tallies, after.tallies, ((student, date)) => {
    if counts(before, student, date) != counts(after, student, date) { students.add(student) }
  })

  if dates.min() is some(first) {
    for student in after.students.all().keys() {
      if after.tallies.all().under(student).from((student, first)).count() > 0 {
        students.add(student)
      }
    }
  }

  if students.is_empty() { return true }

  (school_days, policies) = (after.days.all().keys(), after.policies.all().to_list())
  students.all(student => {
    full = full_windows(after, student, school_days, policies)
    open = after.alerts.all().under(student).values().filter(saved => saved.alert.status is :open)
    full.all(window => open.any(saved => saved.alert.span.covers(window)))
      and open.all(saved => full.any(window => saved.alert.span.covers(window)))
  })
}

fn for_changed<K: store.SavedKey, V: Copy + Owned + Equal, By: store.Indexes<K, V>>(
  before: store.Table<K, V, store.InMemory, By>,
  after: store.Table<K, V, store.InMemory, By>,
  visit: fn(K),
) {
  _ = after.all_changes(before, (key, _, _) => {
    visit(key)
    true
  })
}

fn counts(state: State, student: Str, date: Date) -> Bool {
  state.tallies.get((student, date)) is some(tally)
    and state.policy_on(date) is some(policy)
    and tally.is_unexcused_day(policy.thresholds)
}

// Returns each full window, as the span from its first unexcused day to its last.
fn full_windows(
  state: State,
  student: Str,
  school_days: [Date],
  policies: [(Date, Policy)],
) -> List<Span> {
  var unexcused = List<Int>(), full = List<Span>()  // The days are places in `school_days`.
  for ((_, date), tally) in state.tallies.all().under(student).to_list() {
    // Another rule refuses a school day that has no policy.
    (_, policy) = policies.last_where(((from, _)) => from <= date) else continue
    if not tally.is_unexcused_day(policy.thresholds) { continue }

    last = school_days.partition_point(day => day < date)
    unexcused.push(last)
    first = unexcused.partition_point(at => last - at >= policy.alert.window_days)
    if unexcused.size - first >= policy.alert.unexcused_days {
      full.push(Span { first: school_days[unexcused[first]].day_number(), last: date.day_number() })
    }
  }

  full
}
