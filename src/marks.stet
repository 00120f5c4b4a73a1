// A teacher reads the roll of one of their classes on a date, and marks it.
import error
import json { Json }
import time { Date }
import server/http { Request, Response, SignedIn }
import server/verbs { Verbs }
import ./access
import ./rollup { Mark, Minutes }
import ./school_clock
import ./state { Class, database, Id, Marking, Period, State }

pub fn add_routes(edit router: http.Router<Text>) {
  router.read("GET /classes/:id/marks/:date", show_roll)

  // Recalculating may read a year's stretch for each of a thousand students.
  router.with(
    http.Options { cpu: 10s },
    group => group.write("POST /classes/:id/marks/:date", mark),
  )
}

pub type Presence = present | late | absent
pub Presence is Json

pub fn presence(mark: Mark?) -> Presence {
  match mark {
    none => :present
    some(:late(_)) => :late
    some(:absent) => :absent
  }
}

pub fn minutes_late(mark: Mark?) -> Int? {
  if mark is some(:late(minutes)) { minutes } else { none }
}

fn meeting_on(state: State, class: Class, date: Date) -> Period {
  claim if succeeds { result.name == class.period }

  state.days.get(date)?.period(class.period)
    else fail error.conflict("the class doesn't meet on that date", code: "no_such_period")
}

data RollEntry is Json {
  student: Text,
  name: Text,
  mark: Presence,
  minutes_late: Int?,
  marked_by: Text?,
  marked_at: Moment?,
}

data Roll is Json { period: Text, minutes: Int, students: List<RollEntry> }

fn show_roll(caller: SignedIn<Text>, request: Request, id: Str, date: Date) -> Roll {
  database.read(request, state => {
    period = meeting_on(state, access.class_to_see(state, caller, id), date)
    students = state.students_in(id, date).map(student => {
      name = state.students.get(student)?.name else panic("students are never removed")
      marking = state.period_marks.get((student, date, period.name))
      RollEntry {
        student,
        name,
        mark: presence(marking?.mark),
        minutes_late: minutes_late(marking?.mark),
        marked_by: marking?.by,
        marked_at: marking?.at,
      }
    })

    Roll { period: period.name, minutes: period.minutes, students }
  })
}

data NewMark { student: Id, mark: Presence, minutes_late: Minutes? }
  where (mark is :late) == (minutes_late is not none), "a mark has minutes_late just if it's late"

data NewMarks is Json { marks: List<NewMark> }

// Saves all of the marks or none. Students who aren't listed keep the marks that they have.
fn mark(caller: SignedIn<Text>, request: Request, id: Str, date: Date, new: NewMarks) -> Response {
  if Set.of(new.marks.map(each => each.student)).size < new.marks.size {
    fail error.bad_request("a student is listed twice", code: "repeated_student")
  }

  today = school_clock.today()
  database.write(request, caller, (state, tx) => {
    period = meeting_on(state, access.class_to_mark(state, tx, id), date)
    school_clock.check_has_come(date, today)
    if not new.marks.all(each => state.classes_of(each.student, date).has(id)) {
      fail error.conflict("a student isn't in the class on that date", code: "not_in_class")
    }

    marks = new.marks.map(each => (each.student, each.to_mark(period)))
    save(edit state, period.name, date, marks, tx.user_id, tx.now)
    http.empty(204)
  })
}

// Being present is stored as no mark at all.
fn save(edit state: State, period: Str, date: Date, marks: [(Id, Mark?)], by: Str, at: Moment) {
  claim identical(state, State { ..old state, period_marks: state.period_marks })
  claim state.period_marks.has_same_origin((old state).period_marks)
  claim every key: (Text, Date, Text) {
    key.2 == period or identical(state.period_marks.row(key), (old state).period_marks.row(key))
  }

  // Each student who's listed gets their mark, and no other mark changes.
  claim every i in 0..marks.size {
    if every j in i + 1..marks.size { marks[j].0 != marks[i].0 } {
      state.period_marks.row((marks[i].0, date, period))?.mark == marks[i].1
    }
  }

  claim every key: (Text, Date, Text) {
    (key.1 == date and any (student, _) in marks { student == key.0 })
      or identical(state.period_marks.row(key), (old state).period_marks.row(key))
  }

  for (student, given) in marks {
    key = (student, date, period)
    if given is some(mark) {
      state.period_marks.put(key, Marking { mark, by, at })
    } else {
      state.period_marks.remove(key)
    }
  }
}

fn NewMark.to_mark(self, period: Period) -> Mark? {
  claim fails == (@minutes_late is some(late) and late > period.minutes)
  claim if succeeds { presence(result) == @mark }
  claim if succeeds and @minutes_late is some(late) { result == some(:late(late)) }

  minutes = @minutes_late else return if @mark is :absent { :absent } else { none }
  if minutes > period.minutes {
    fail error.bad_request("minutes_late is longer than the period", code: "later_than_period")
  }

  :late(minutes)
}
