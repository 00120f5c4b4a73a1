// Finding schedules, policies and excuses by date.
import time { Date }
import ./daily
import ./sample_state { date, decided, excuse_by, odd_dates, school, usual_day, usual_policy }
import ./state { AlertRule, Policy, Schedule, State }

// No proof covers the order of dates in the store, and the model's are all in one month.
test "lookups by date are right in any year" (is_saved: [Bool; 11]) {
  dates = odd_dates()
  var state = State {}, saved = List<(Date, Policy)>()
  for at, day in reverse dates {
    if not is_saved[at] { continue }

    policy = Policy { ..usual_policy, alert: AlertRule { window_days: 2 + at, unexcused_days: 1 } }
    saved.insert(0, (day, policy))
    state.policies.put(day, policy)
    state.days.put(day, usual_day)
    for student in ["sa", "sam", "sami"] {
      state.schedules.put((student, day), Schedule { classes: ["{student} {day}"] })
    }
  }

  expect state.days.all().keys() == saved.map(each => each.0)
  for day in dates {
    begun = saved.filter(each => each.0 <= day)
    expect state.policy_on(day) == begun.last().map(each => each.1)
    expect state.classes_of("sam", day) == begun.last_items(1).map(each => "sam {each.0}")
  }
}

type Offset = Int where 0 <= it <= 40

data Drawn { from: Offset, more_days: Offset, is_approved: Bool, is_other_period: Bool }

// Brief and long excuses are looked up apart, and no proof says that the two lookups miss none.
fn check_lookup(drawn: [Drawn]) {
  dates = List.filled_by(82, i => date(2).plus_days(i) else panic("that's a date"))
  var state = school()
  for day in dates { state.days.put(day, usual_day) }
  for at, each in drawn {
    var excuse = decided(excuse_by("gil"), each.is_approved)
    excuse.letter.from = dates[each.from]
    excuse.letter.through = dates[each.from + each.more_days]
    if each.is_other_period { excuse.letter.periods = ["2"] }
    state.excuses.put("{at}", excuse)
  }

  for at, day in dates {
    expect daily.periods(state, "sam", day)[0].lesson.is_excused == drawn.any(each => {
      each.is_approved
        and not each.is_other_period
        and each.from <= at <= each.from + each.more_days
    })
  }
}

test "an approved excuse of any length is found on each of its days" {
  check_lookup([
    Drawn { from: 20, more_days: each(0..=40), is_approved: true, is_other_period: false },
  ])
}

test "a day is excused just if one of many excuses covers it" (drawn: List<Drawn>) {
  check_lookup(drawn)
}
