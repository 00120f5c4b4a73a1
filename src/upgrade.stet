// Carries over the marks that an earlier release saved by class. The store can't convert their keys
// by itself, since that takes the classes and the schedules, and several may become one.
import time { Date }
import server/rules
import ./state { database, Marking, State }

// This has to finish before any request is served, since nothing else reads the old marks. Each
// student is one change, which also recalculates them, so the next start goes on after a crash.
pub fn run() {
  while database.state().class_marks.all().limit(1).keys() is [(student, _, _)] {
    database.change(rules.no_caller(), (state, _) => carry_over(edit state, student))
  }
}

fn carry_over(edit state: State, student: Str) {
  claim identical(state, State {
    ..old state,
    period_marks: state.period_marks,
    class_marks: state.class_marks,
  })

  claim state.period_marks.has_same_origin((old state).period_marks)
  claim every key: (Text, Date, Text) {
    identical(state.period_marks.row(key), (old state).period_marks.row(key))
      or (state.period_marks.row(key) is some(kept)
        and mark_to_keep(old state, key.0, key.1, key.2) == some(kept))
  }

  before = copy state
  for (_, date, class) in before.class_marks.all().under(student).keys() {
    period = before.period_name_of(class)
    kept = mark_to_keep(before, student, date, period) else panic("the period has this mark")
    state.period_marks.put((student, date, period), kept)
    state.class_marks.remove((student, date, class))
  }
}

// Of the student's old marks for this date and period, returns the one in the class that they have
// on that date, or else the latest made.
pub fn mark_to_keep(state: State, student: Str, date: Date, period: Str) -> Marking? {
  // The harm: no period loses all of its marks.
  claim every class: Text {
    if state.class_marks.row((student, date, class)) is not none
        and state.classes.row(class) is some(found)
        and found.period == period {
      result is not none
    }
  }

  own = state.classes_of(student, date)
  state.class_marks.all()
    .under((student, date))
    .to_list()
    .filter((((_, _, class), _)) => state.period_name_of(class) == period)
    .max_by((((_, _, class), marking)) => (own.has(class), marking.at))
    .map(((_, marking)) => marking)
}
