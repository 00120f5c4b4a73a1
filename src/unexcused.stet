// Reads a student's unexcused days from their saved tallies.
import time { Date }
import ./history { Alert }
import ./rollup
import ./state { AlertRule, State }

// Whether the date is one of the student's unexcused days, by the policy for that date.
pub spec fn is_unexcused_on(state: State, student: Str, date: Date) -> Bool {
  state.tallies.row((student, date)) is some(tally)
    and state.policy_on(date) is some(policy)
    and rollup.is_at_least_percent(
      tally.unexcused, policy.thresholds.absent_percent, tally.scheduled,
    )
}

// Returns them all, in order, each with the rule for the window that it ends.
pub fn days_with_rules(state: State, student: Str) -> List<(Date, AlertRule)> {
  claim every (date, rule) in result {
    is_unexcused_on(state, student, date) and state.policy_on(date)?.alert == some(rule)
  }

  claim every date: Date {
    if is_unexcused_on(state, student, date) and state.policy_on(date) is some(policy) {
      result.has((date, policy.alert))
    }
  }

  rows = state.tallies.all().under(student).to_list()
  prove every date: Date {
    if state.tallies.row((student, date)) is some(tally) {
      any (key, saved) in rows { key.1 == date and saved == tally }
    }
  }

  rows.filter_map((((_, date), tally)) => {
    policy = state.policy_on(date) else panic("every school day has a policy")
    if tally.is_unexcused_day(policy.thresholds) { (date, policy.alert) } else { none }
  })
}

pub fn days_in_alert(state: State, student: Str, alert: Alert) -> List<Date> {
  claim every date: Date {
    result.has(date)
      == (alert.span.has(date.day_number()) and is_unexcused_on(state, student, date))
  }

  days = days_with_rules(state, student).map(((date, _)) => date)
  days.filter(date => alert.span.has(date.day_number()))
}
