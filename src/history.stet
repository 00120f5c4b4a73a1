// Keeps one student's alerts in step with their runs of absences.
//
// An alert is never removed, and remembers every day that its run has ever spanned. A run that
// touches any of those days, or is in a stretch with one, belongs to that alert. That's what stops
// a second alert when a run grows, is split by an excuse, or falls under the limit and then passes
// it again.
import json { Json }
import time { DayNumber }
import ./rollup { DayStatus }
import ./runs { Absence, ends_full_window, has_window, is_in_full_window, Span }
import ./stretches { adjoins, are_all_parted, are_parted, came_between, reaches }

// An alert is `merged`, for good, once its run has joined that of another alert.
pub type AlertStatus = open | withdrawn | merged
pub AlertStatus is Json

pub data Alert { span: Span, status: AlertStatus }

// An alert holds itself until it's merged. From then on, the one that has its days does.
pub fn Alert.holds(self, other: Alert) -> Bool {
  @status is not :merged and @span.covers(other.span)
}

fn Alert.holds_any(self, days: Span) -> Bool { @status is not :merged and @span.overlaps(days) }

fn Alert.owns(self, run: Span, stretch_days: [DayNumber]) -> Bool {
  @status is not :merged and (@span.overlaps(run) or stretch_days.any(day => @span.has(day)))
}

// Each day that an alert has ever spanned belongs to exactly one that isn't merged.
fn is_sound(alerts: [Alert]) -> Bool {
  are_separate = every i in 0..alerts.size {
    every j in 0..i {
      alerts[i].status is :merged or not alerts[j].holds_any(alerts[i].span)
    }
  }

  are_separate and every _, alert in alerts {
    any _, keeper in alerts {
      keeper.status is not :merged and keeper.span.covers(alert.span)
    }
  }
}

// Follow-ups go by `holds`, so each is listed under exactly one alert.
pub proof fn one_alert_holds_each(alerts: [Alert], made_on: Alert) {
  require is_sound(alerts), alerts.has(made_on)

  claim any alert in alerts { alert.holds(made_on) }
  claim every i in 0..alerts.size {
    every j in 0..i { not (alerts[i].holds(made_on) and alerts[j].holds(made_on)) }
  }

  claim if made_on.status is not :merged { made_on.holds(made_on) }
}

spec fn has_open_alert(alerts: [Alert], run: Span) -> Bool {
  any alert in alerts { alert.status is :open and alert.span.covers(run) }
}

spec fn keeps_days(before: [Alert], after: [Alert]) -> Bool {
  before.size <= after.size and every i in 0..before.size { after[i].span.covers(before[i].span) }
}

spec fn is_first_for(span: Span, earlier: [Alert], status_on: fn(DayNumber) -> DayStatus?) -> Bool {
  opaque
  every alert in earlier {
    not alert.span.overlaps(span)
      and every day: DayNumber { not (alert.span.has(day) and adjoins(day, span, status_on)) }
  }
}

spec fn has_day(alerts: [Alert], day: DayNumber) -> Bool {
  any alert in alerts { alert.span.has(day) }
}

spec fn any_reaches(
  alerts: [Alert],
  day: DayNumber,
  status_on: fn(DayNumber) -> DayStatus?,
) -> Bool {
  any alert in alerts { reaches(alert.span, day, status_on) }
}

// Whether each day that the alerts reach is one that a run reaches, or that an earlier alert had.
spec fn stay_within(
  alerts: [Alert],
  before: [Alert],
  current_runs: [Span],
  status_on: fn(DayNumber) -> DayStatus?,
) -> Bool {
  opaque
  every alert in alerts {
    every day: DayNumber {
      if reaches(alert.span, day, status_on) {
        (any run in current_runs { reaches(run, day, status_on) }) or has_day(before, day)
      }
    }
  }
}

// Whether the student came to school between the day and the run.
spec fn is_cut_off(day: DayNumber, run: Span, status_on: fn(DayNumber) -> DayStatus?) -> Bool {
  came_between(day, run.first, status_on) or came_between(run.last, day, status_on)
}

spec fn only_grow_along(
  run: Span,
  before: [Alert],
  after: [Alert],
  status_on: fn(DayNumber) -> DayStatus?,
) -> Bool {
  opaque
  every alert in after {
    every day: DayNumber {
      if alert.span.has(day) { has_day(before, day) or not is_cut_off(day, run, status_on) }
    }
  }
}

// Whether each of the runs that belongs to no earlier alert has a new one, with just its days.
spec fn have_own_alerts(
  current_runs: [Span],
  before: [Alert],
  after: [Alert],
  status_on: fn(DayNumber) -> DayStatus?,
) -> Bool {
  opaque
  every run in current_runs {
    if is_first_for(run, before, status_on) {
      any i in before.size..after.size { after[i].span == run }
    }
  }
}

// Whether one open alert has the run and every earlier alert that the run belongs to.
spec fn has_one_alert(
  run: Span,
  before: [Alert],
  after: [Alert],
  status_on: fn(DayNumber) -> DayStatus?,
) -> Bool {
  opaque
  every alert in before {
    every day: DayNumber {
      if alert.span.has(day) and (run.has(day) or adjoins(day, run, status_on)) {
        any kept in after {
          kept.status is :open and kept.span.covers(run) and kept.span.covers(alert.span)
        }
      }
    }
  }
}

// Returns the days of the run's stretches, as far out as there's another alert for them to reach.
fn stretch_days_of(
  run: Span,
  alerts: [Alert],
  status_on: fn(DayNumber) -> DayStatus?,
) -> List<DayNumber> {
  claim every day in result { adjoins(day, run, status_on) }
  claim every alert in alerts {
    every day: DayNumber {
      if alert.status is not :merged and alert.span.has(day) and adjoins(day, run, status_on) {
        alert.owns(run, result)
      }
    }
  }

  var within = run
  for at, alert in alerts {
    invariant every earlier in alerts[..at] {
      earlier.status is :merged or earlier.span.overlaps(run) or within.covers(earlier.span)
    }

    if alert.status is not :merged and not alert.span.overlaps(run) {
      within = within.joined(alert.span)
    }
  }

  stretches.days_around(run, within, status_on)
}

// Gives the run one open alert, which is new only if the run belongs to none.
fn open_for(edit alerts: List<Alert>, run: Span, status_on: fn(DayNumber) -> DayStatus?) {
  proved require is_sound(alerts)
  claim is_sound(alerts) and keeps_days(old alerts, alerts) and has_open_alert(alerts, run)
  claim every alert in old alerts {
    if alert.status is :open { has_open_alert(alerts, alert.span) }
  }

  claim every i in 0..(old alerts).size {
    if are_parted((old alerts)[i].span, run, status_on) { alerts[i] == (old alerts)[i] }
  }

  claim every i in (old alerts).size..alerts.size {
    alerts[i] == Alert { span: run, status: :open } and is_first_for(run, old alerts, status_on)
  }

  claim every alert in alerts {
    every day: DayNumber {
      if reaches(alert.span, day, status_on) {
        reaches(run, day, status_on) or any_reaches(old alerts, day, status_on)
      }
    }
  }

  claim if is_first_for(run, old alerts, status_on) { alerts.size == (old alerts).size + 1 }
  claim has_one_alert(run, old alerts, alerts, status_on)
  claim only_grow_along(run, old alerts, alerts, status_on)

  stretch_days = stretch_days_of(run, alerts, status_on)

  // The office may already be following up an open alert, so that's the one to keep.
  kept = alerts.find_where(alert => alert.owns(run, stretch_days) and alert.status is :open)
    else alerts.find_where(alert => alert.owns(run, stretch_days))
  at = kept else {
    alerts.push(Alert { span: run, status: :open })
    return
  }

  var span = run
  for i, alert in alerts {
    invariant span.covers(run)
    invariant every j in 0..i {
      if alerts[j].owns(run, stretch_days) { span.covers(alerts[j].span) }
    }

    // The span begins and ends in the run or its own alerts, so it can't cut into any other.
    invariant every other in alerts {
      if other.status is not :merged and not other.owns(run, stretch_days) {
        not other.span.has(span.first) and not other.span.has(span.last)
      }
    }

    invariant every other in alerts {
      if other.status is not :merged and are_parted(other.span, run, status_on) {
        not other.span.overlaps(span)
      }
    }

    invariant every day: DayNumber {
      if reaches(span, day, status_on) {
        reaches(run, day, status_on) or any_reaches(alerts, day, status_on)
      }
    }

    invariant every day: DayNumber {
      if span.has(day) { has_day(alerts, day) or not is_cut_off(day, run, status_on) }
    }

    if alert.owns(run, stretch_days) { span = span.joined(alert.span) }
  }

  // Besides the run's own alerts, this takes in any between them on whose days the student no
  // longer has a class.
  spec before = alerts
  for i, edit alert in alerts {
    invariant alerts.size == before.size
    invariant every j in 0..alerts.size {
      alerts[j]
        == if j < i and span.covers(before[j].span) {
          Alert { ..before[j], status: :merged }
        } else {
          before[j]
        }
    }

    if span.covers(alert.span) { alert.status = :merged }
  }

  alerts[at] = Alert { span, status: :open }
}

// Returns the alerts as they should be for these runs. Each keeps its place, and new ones come
// last.
fn revise(
  before: [Alert],
  current_runs: [Span],
  status_on: fn(DayNumber) -> DayStatus?,
) -> List<Alert> {
  require is_sound(before)
  proved require are_all_parted(current_runs, status_on)
  claim is_sound(result) and keeps_days(before, result)
  claim every run in current_runs { has_open_alert(result, run) }
  claim every alert in result {
    if alert.status is :open {
      any run in current_runs { alert.span.covers(run) }
    }
  }

  claim every i in before.size..result.size {
    result[i].status is :open
      and is_first_for(result[i].span, before, status_on)
      and every j in before.size..i { are_parted(result[j].span, result[i].span, status_on) }
  }

  claim every i in before.size..result.size {
    every j in 0..i { not result[i].span.overlaps(result[j].span) }
  }

  claim have_own_alerts(current_runs, before, result, status_on)
  claim every run in current_runs { has_one_alert(run, before, result, status_on) }
  claim stay_within(result, before, current_runs, status_on)

  var alerts = copy before
  for at, run in current_runs {
    invariant is_sound(alerts) and keeps_days(before, alerts)
    invariant every i in before.size..alerts.size {
      alerts[i].status is :open
        and is_first_for(alerts[i].span, before, status_on)
        and (every j in before.size..i { are_parted(alerts[j].span, alerts[i].span, status_on) })
        and current_runs[..at].has(alerts[i].span)
    }

    invariant stay_within(alerts, before, current_runs, status_on)
    invariant have_own_alerts(current_runs[..at], before, alerts, status_on)
    invariant every k in 0..at { has_one_alert(current_runs[k], before, alerts, status_on) }

    // A later run that belonged to no saved alert still belongs to none.
    invariant every k in at..current_runs.size {
      if is_first_for(current_runs[k], before, status_on) {
        is_first_for(current_runs[k], alerts, status_on)
      }
    }

    // Alerts only grow, so a run that's new to them now is new to them as they were.
    prove if is_first_for(run, alerts, status_on) { is_first_for(run, before, status_on) }
    spec earlier = alerts
    open_for(edit alerts, run, status_on)

    // An alert that was just raised is for an earlier run, so this one leaves it alone.
    prove every i in before.size..earlier.size { are_parted(earlier[i].span, run, status_on) }
    prove every i in before.size..earlier.size { alerts[i] == earlier[i] }
    prove every k in at + 1..current_runs.size {
      if is_first_for(current_runs[k], earlier, status_on) {
        is_first_for(current_runs[k], alerts, status_on)
      }
    } by {
      later_run_stays_new(run, current_runs[k], earlier, alerts, status_on)
    }
  }

  for edit alert in alerts {
    if alert.status is :open and not current_runs.any(run => alert.span.overlaps(run)) {
      alert.status = :withdrawn
    }
  }

  alerts
}

// Returns a student's alerts as they should be, now that these are all of their unexcused days.
pub fn for_absences(
  before: [Alert],
  absences: [Absence],
  status_on: fn(DayNumber) -> DayStatus?,
) -> List<Alert> {
  require is_sound(before)
  claim is_sound(result) and keeps_days(before, result)

  // Every full window has an open alert, and every open alert has a full window.
  claim every end in absences {
    if ends_full_window(end, absences) {
      any alert in result {
        alert.status is :open and has_window(alert.span, end, absences)
      }
    }
  }

  claim every alert in result {
    if alert.status is :open {
      any end in absences { alert.span.has(end.day) and ends_full_window(end, absences) }
    }
  }

  // The harm: the office is never alerted about a day that any other alert, even a withdrawn one,
  // has.
  claim every i in before.size..result.size {
    every j in 0..i { not result[i].span.overlaps(result[j].span) }
  }

  // Nor is it alerted again about a child who hasn't come back. They came to school between a new
  // alert and each absence in a saved one, and between any two new ones.
  claim every i in before.size..result.size {
    every alert in before {
      every day: DayNumber {
        if alert.span.has(day) and status_on(day) is some(:absent) {
          came_between(day, result[i].span.first, status_on)
            or came_between(result[i].span.last, day, status_on)
        }
      }
    }
  } by {
    new_run_follows_a_return(result[i].span, before, status_on)
  }

  claim every i in before.size..result.size {
    every j in before.size..i { are_parted(result[j].span, result[i].span, status_on) }
  }

  // The opposite harm: an alert never grows so far that it hides a separate run.
  claim every alert in result {
    every day: DayNumber {
      if reaches(alert.span, day, status_on) {
        is_in_full_window(day, absences) or has_day(before, day)
      }
    }
  }

  // A run that belongs to no saved alert gets one of its own.
  claim have_own_alerts(stretches.join(runs.find(absences), status_on), before, result, status_on)

  // Any other run takes in all the alerts that it belongs to.
  claim every run in stretches.join(runs.find(absences), status_on) {
    has_one_alert(run, before, result, status_on)
  }

  found = runs.find(absences)
  current_runs = stretches.join(found, status_on)
  alerts = revise(before, current_runs, status_on)
  proof only_full_windows_are_reached(alerts, before, current_runs, found, absences, status_on)
  alerts
}

// Without this lemma, the proof is so near the search's limit that unrelated edits lose it.
proof fn new_run_follows_a_return(
  run: Span,
  before: [Alert],
  status_on: fn(DayNumber) -> DayStatus?,
) {
  require is_first_for(run, before, status_on)

  claim every alert in before {
    every day: DayNumber {
      if alert.span.has(day) and status_on(day) is some(:absent) {
        came_between(day, run.first, status_on) or came_between(run.last, day, status_on)
      }
    }
  }
}

proof fn only_full_windows_are_reached(
  alerts: [Alert],
  before: [Alert],
  current_runs: [Span],
  found: [Span],
  absences: [Absence],
  status_on: fn(DayNumber) -> DayStatus?,
) {
  require runs.lie_in_full_windows(found, absences),
    stretches.reach_only(current_runs, found, status_on),
    stay_within(alerts, before, current_runs, status_on)

  claim every alert in alerts {
    every day: DayNumber {
      if reaches(alert.span, day, status_on) {
        is_in_full_window(day, absences) or has_day(before, day)
      }
    }
  }
}

// An alert that grows for one run can't reach the next, since the student came back between them.
proof fn later_run_stays_new(
  run: Span,
  later: Span,
  before: [Alert],
  after: [Alert],
  status_on: fn(DayNumber) -> DayStatus?,
) {
  require came_between(run.last, later.first, status_on),
    is_first_for(later, before, status_on),
    only_grow_along(run, before, after, status_on)

  claim is_first_for(later, after, status_on)
}
