// The marks that teachers give.
part of state

pub data Marking { mark: Mark, by: Text, at: Moment }

// Whether the user teaches the class that the student has in that period, on that date.
fn State.teaches_student(self, user_id: Str, student: Str, date: Date, period: Str) -> Bool {
  claim result == any id in @classes_of(student, date) {
    @classes.row(id) is some(class) and class.period == period and class.teacher == user_id
  }

  @classes_of(student, date).any(id => {
    @classes.get(id) is some(class) and class.period == period and class.teacher == user_id
  })
}
