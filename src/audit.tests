import ./sample_state {
  alert, date, decided, excuse_by, longer_window, recalculated, school_with_open_alert, usual_day,
}
import ./state { Schedule }

type Source = marks | excuses | schedules | periods | calendar | policies

// Edits one table of `school_with_open_alert()` so that the alert no longer holds, or undoes that.
fn Source.set(self, edit state: State, is_full: Bool) {
  match self {
    :marks => _ = state.period_marks.update(("sam", date(3), "1"), marking => {
      marking.mark = if is_full { :absent } else { :late(5) }
    })
    :excuses => state.excuses.put("first", decided(excuse_by("gil"), not is_full))
    :schedules if is_full => state.schedules.remove(("sam", date(8)))
    :schedules => state.schedules.put(("sam", date(8)), Schedule { classes: [] })
    :periods if is_full => state.days.put(date(3), usual_day)
    :periods => state.days.remove(date(3))
    :calendar if is_full => state.days.remove(date(5))
    :calendar => state.days.put(date(5), usual_day)
    :policies if is_full => state.policies.put(date(8), longer_window)
    :policies => state.policies.remove(date(8))
  }
}

// `run_rules` would recalculate first, so this calls the audit itself.
test "an edit that opens or withdraws an alert fails the audit unless it's recalculated" {
  source = each(Source.all)
  var before = school_with_open_alert()
  for is_full in [false, true] {
    after = recalculated(before, state => source.set(edit state, is_full))
    expect after.alerts.all().values() == [alert(2, 8, if is_full { :open } else { :withdrawn })]
    expect alerts_match_marks(before, after)

    var stale = copy after
    stale.alerts = copy before.alerts
    expect not alerts_match_marks(before, stale)
    stale.tallies = copy before.tallies
    expect not alerts_match_marks(before, stale)
    before = after
  }
}
