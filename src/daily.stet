// Gathers what's stored about one student's day, for rollup.stet to add up.
import time { Date }
import ./rollup { Lesson, Tally }
import ./state { State }

pub data Attended { period: Text, class: Text, lesson: Lesson }

// Returns the periods in which the student had a class, in the day's order. A mark for any other
// class doesn't count, as happens if the office changes a schedule or a day after it was marked.
pub fn periods(state: State, student: Str, date: Date) -> List<Attended> {
  day = state.days.get(date) else return []
  class_by_period = Map.of(state.classes_of(student, date), id => {
    class = state.classes.get(id) else panic("classes are never removed")
    (class.period, id)
  })

  day.periods.filter_map(period => {
    class = try class_by_period.get(period.name)
    mark = state.marks.get((student, date, class))?.mark
    Attended {
      period: period.name,
      class,
      lesson: Lesson { minutes: period.minutes, mark, is_excused: false },
    }
  })
}

pub fn tally(attended: [Attended]) -> Tally { rollup.tally(attended.map(each => each.lesson)) }
