// Gathers what's stored about one student's day, for rollup.stet to add up.
import time { Date }
import ./rollup { Lesson, Status, Tally }
import ./state { State }

pub data Attended { period: Text, class: Text, lesson: Lesson }

// Returns the periods in which the student had a class, in the day's order. A mark for any other
// class doesn't count, as happens if the office changes a schedule or a day after it was marked.
pub fn periods(state: State, student: Str, date: Date) -> List<Attended> {
  day = state.days.get(date) else return []
  classes = state.classes_by_period(student, date)
  excuses =
    state.excuses.all_by(it => it.student_and_end).under(student).from((student, date)).values()
  day.periods.filter_map(period => {
    class = try classes.get(period.name)
    mark = state.marks.get((student, date, class))?.mark
    is_excused = excuses.any(excuse => excuse.covers(date, period.name))
    Attended {
      period: period.name,
      class,
      lesson: Lesson { minutes: period.minutes, mark, is_excused },
    }
  })
}

pub fn tally(attended: [Attended]) -> Tally { rollup.tally(attended.map(each => each.lesson)) }

fn has_class(state: State, student: Str, date: Date) -> Bool {
  day = state.days.get(date) else return false
  state.classes_of(student, date).any(id => {
    class = state.classes.get(id) else panic("classes are never removed")
    day.period(class.period) is not none
  })
}

// Returns none if the student had no class that day.
pub fn status(state: State, student: Str, date: Date) -> Status? {
  // Most days have no mark, and gathering their periods would be most of a recalculation's work.
  if state.marks.count_under((student, date)) == 0 {
    return if has_class(state, student, date) { :present } else { none }
  }

  attended = periods(state, student, date)
  if attended.is_empty() { return none }

  policy = state.policy_on(date) else panic("every school day has a policy")
  tally(attended).status(policy.thresholds)
}
