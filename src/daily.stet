// Gathers what's stored about one student's day, for rollup.stet to add up.
import time { Date }
import ./excuse_index { excused_periods, has_approved_excuse }
import ./rollup { DayStatus, Lesson, Tally }
import ./state { State }

pub data Attended { period: Text, class: Text, lesson: Lesson }

spec fn is_as_saved(attended: Attended, state: State, student: Str, date: Date) -> Bool {
  Attended { period, class, lesson } = attended
  day = state.days.row(date) else return false
  (any each in day.periods { each.name == period and each.minutes == lesson.minutes })
    and state.classes.row(class) is some(found)
    and found.period == period
    and lesson.mark == state.period_marks.row((student, date, period))?.mark
}

// Returns the periods in which the student had a class, in the day's order. A mark for any other
// period doesn't count, as happens if the office changes a schedule or a day after it was marked.
pub fn periods(state: State, student: Str, date: Date) -> List<Attended> {
  claim every each in result {
    state.classes_of(student, date).has(each.class) and is_as_saved(each, state, student, date)
  }

  claim if state.days.row(date) is some(day) {
    every period in day.periods {
      if state.classes_by_period(student, date).has(period.name) {
        any each in result { each.period == period.name }
      }
    }
  }

  claim if state.days.row(date) is none { result.is_empty() }

  // The harm: only an approved excuse for this very child, date and period excuses it.
  claim every each in result {
    if each.lesson.is_excused {
      has_approved_excuse(state.excuses, student, date, each.period)
    }
  }

  // A day's periods have different names, so this leaves no room to count one twice. Neither the
  // order of the lessons nor their excuses depend on which class the student has.
  claim if state.days.row(date) is some(day)
      and state.classes_by_period(student, date) returns taken {
    result.map(each => (each.period, each.lesson.minutes))
      == day.periods
        .filter(period => taken.has(period.name))
        .map(period => (period.name, period.minutes))
  }

  claim if state.days.row(date) is some(day)
      and excused_periods(state.excuses, student, date, day.periods) returns excused {
    every each in result { each.lesson.is_excused == excused.has(each.period) }
  }

  day = state.days.get(date) else return []
  classes = state.classes_by_period(student, date)
  excused = excused_periods(state.excuses, student, date, day.periods)
  day.periods.filter_map(period => {
    class = try classes.get(period.name)
    mark = state.period_marks.get((student, date, period.name))?.mark
    Attended {
      period: period.name,
      class,
      lesson: Lesson { minutes: period.minutes, mark, is_excused: excused.has(period.name) },
    }
  })
}

pub fn tally(attended: [Attended]) -> Tally {
  claim result.scheduled == attended.sum(each => each.lesson.minutes)
  claim result.missed == attended.sum(each => each.lesson.missed())
  claim result.unexcused == attended.sum(each => each.lesson.unexcused())
  claim if attended.all(each => each.lesson.mark is none) { result.missed == 0 }

  rollup.tally(attended.map(each => each.lesson))
}

fn has_class(state: State, student: Str, date: Date) -> Bool {
  claim if state.days.row(date) is none { not result }
  claim if state.days.row(date) is some(day)
      and state.classes_by_period(student, date) returns taken {
    result == day.periods.any(period => taken.has(period.name))
  }

  day = state.days.get(date) else return false
  state.classes_of(student, date).any(id => {
    class = state.classes.get(id) else panic("classes are never removed")
    day.period(class.period) is not none
  })
}

// Returns none if the student had no class that day.
pub fn status(state: State, student: Str, date: Date) -> DayStatus? {
  claim if periods(state, student, date) returns attended {
    (result is none) == attended.is_empty()
  }

  claim if periods(state, student, date) returns attended
      and result is some(found)
      and state.policy_on(date) is some(policy) {
    found == tally(attended).status(policy.thresholds)
  }

  // Most days have no mark, and gathering their periods would be most of a recalculation's work.
  if state.period_marks.count_under((student, date)) == 0 {
    prove every period: Text { state.period_marks.row((student, date, period)) is none }
    return if has_class(state, student, date) { :present } else { none }
  }

  attended = periods(state, student, date)
  if attended.is_empty() { return none }

  policy = state.policy_on(date) else panic("every school day has a policy")
  tally(attended).status(policy.thresholds)
}

// The harm: a change of class never hides an absence, or makes one up. Tallies, statuses and alerts
// all come from these lessons.
pub proof fn a_move_changes_no_lesson(before: State, after: State, student: Str, date: Date) {
  require identical(after, State { ..before, schedules: after.schedules })

  claim if before.classes_by_period(student, date) returns had
      and after.classes_by_period(student, date) returns has
      and (every period: Text { had.has(period) == has.has(period) }) {
    periods(before, student, date).map(each => each.lesson)
      == periods(after, student, date).map(each => each.lesson)
  }
}
