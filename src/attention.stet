// Works out why an alert needs the office's attention. This is done afresh for each read, so it
// can't be out of date, whatever made a day count.
import json { Json }
import time { Date }
import ./history { Alert }
import ./state { FollowUp, State }

pub type AttentionReason = new_days | status_changed | review_due
pub AttentionReason is Json

pub spec fn is_named(state: State, student: Str, date: Date) -> Bool {
  any place: Int {
    state.follow_ups.row((student, place)) is some(saved) and saved.days.has(date)
  }
}

// Returns those of the days that none of the student's follow-ups has named.
pub fn new_days(state: State, student: Str, days: [Date]) -> List<Date> {
  claim every date: Date {
    result.has(date) == (days.has(date) and not is_named(state, student, date))
  }

  days.filter(date => state.follow_ups.count_by(it => it.named, (student, date)) == 0)
}

fn latest_follow_up(state: State, student: Str, alert: Alert) -> FollowUp? {
  for row in state.follow_ups.all().under(student).reversed() {
    follow_up = row.value()
    if state.is_under(student, follow_up, alert) { return follow_up }
  }

  none
}

pub fn reasons(
  state: State,
  student: Str,
  alert: Alert,
  unnamed: [Date],
  review_on: Date?,
  today: Date,
) -> List<AttentionReason> {
  claim result.has(:new_days) == (alert.status is :open and unnamed.size > 0)
  claim result.has(:review_due) == (review_on is some(date) and date <= today)

  var found = List<AttentionReason>()
  if alert.status is :open and not unnamed.is_empty() { found.push(:new_days) }
  if latest_follow_up(state, student, alert) is some(latest)
      and latest.alert_status != alert.status {
    found.push(:status_changed)
  }

  if review_on is some(date) and date <= today { found.push(:review_due) }
  found
}
