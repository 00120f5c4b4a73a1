// The marks that teachers give.
part of state

pub data Marking { mark: Mark, by: Text, at: Moment }

// Whether the user teaches the class that the student has in that period, on that date.
fn State.teaches_student(self, user_id: Str, student: Str, date: Date, period: Str) -> Bool {
  claim result == any id in @classes_of(student, date) {
    @classes.row(id) is some(class) and class.period == period and class.teacher == user_id
  }

  @classes_of(student, date).any(id => {
    @classes.get(id) is some(class) and class.period == period and class.teacher == user_id
  })
}

fn mark_rules(before: State, after: State, edit tx: Tx) {
  State { period_marks, class_marks, .. } = after

  // The upgrade has no caller, and may only carry over a mark that a teacher made.
  by_own_teacher = period_marks.all_changes(
    before.period_marks,
    ((student, date, period), _, now) => {
      if tx.user_id == ""
          and now is not none
          and now == upgrade.mark_to_keep(before, student, date, period) {
        return true
      }

      before.teaches_student(tx.user_id, student, date, period)
    },
  )

  kept_by_own_teacher =
    tx.keeps_rule("only a student's teacher for a date and period changes its mark", by_own_teacher)
  proved require kept_by_own_teacher

  only_carried_over = class_marks.all_changes(
    before.class_marks,
    ((student, date, class), _, now) => {
      now is none and period_marks.has((student, date, before.period_name_of(class)))
    },
  )
  tx.guard_rule(
    "an old mark is only removed, and only once its period has a mark",
    only_carried_over,
  )
}
