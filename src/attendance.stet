// Daily attendance, for one student or for one day.
import error
import json { Json }
import time { Date }
import server/http { Request, SignedIn, Staff }
import server/verbs { Verbs }
import ./access
import ./daily
import ./marks { Presence }
import ./paging { Page, PageQuery }
import ./rollup { DayStatus }
import ./school_clock
import ./state { database, State }

pub fn add_routes(edit router: http.Router<Text>) {
  router.read("GET /students/:id/attendance", for_student)
  router.read("GET /days/:date/attendance", for_day)
}

data PeriodView is Json {
  period: Text,
  class: Text,
  minutes: Int,
  mark: Presence,
  minutes_late: Int?,
  is_excused: Bool,
}

data DayView is Json {
  student: Text,
  date: Date,
  status: DayStatus,
  is_unexcused_day: Bool,
  scheduled_minutes: Int,
  missed_minutes: Int,
  unexcused_minutes: Int,
  periods: List<PeriodView>,
}

// Returns none if the student had no class that day.
fn view(state: State, student: Str, date: Date) -> DayView? {
  // Stretches go by `daily.status`, so it has to be the status that people are shown.
  claim if daily.status(state, student, date) returns status { result?.status == status }

  // Alerts go by the day's tally, so people have to be shown that too.
  claim if result is some(shown)
      and daily.tally(daily.periods(state, student, date)) returns total
      and state.policy_on(date) is some(own) {
    shown.scheduled_minutes == total.scheduled
      and shown.missed_minutes == total.missed
      and shown.unexcused_minutes == total.unexcused
      and shown.is_unexcused_day == total.is_unexcused_day(own.thresholds)
  }

  periods = daily.periods(state, student, date)
  if periods.is_empty() { return none }

  tally = daily.tally(periods)
  policy = state.policy_on(date) else panic("every school day has a policy")
  DayView {
    student,
    date,
    status: tally.status(policy.thresholds),
    is_unexcused_day: tally.is_unexcused_day(policy.thresholds),
    scheduled_minutes: tally.scheduled,
    missed_minutes: tally.missed,
    unexcused_minutes: tally.unexcused,
    periods: periods.map(each => PeriodView {
      period: each.period,
      class: each.class,
      minutes: each.lesson.minutes,
      mark: marks.presence(each.lesson.mark),
      minutes_late: marks.minutes_late(each.lesson.mark),
      is_excused: each.lesson.is_excused,
    }),
  }
}

data Dates is http.Query { from: Date?, through: Date? }

fn for_student(
  caller: SignedIn<Text>,
  request: Request,
  id: Str,
  dates: Dates,
  query: PageQuery,
) -> Page<DayView> {
  today = school_clock.today()
  database.read(request, state => {
    access.check_may_see_student(state, caller, id)
    var days = state.days.all()
      .through(if dates.through is some(last) and last < today { last } else { today })
    if dates.from is some(first) { days = days.from(first) }

    paging.reply(days.page(query.cursor, query.limit, (date, _) => view(state, id, date)))
  })
}

fn for_day(_: Staff<Text>, request: Request, date: Date, query: PageQuery) -> Page<DayView> {
  today = school_clock.today()
  database.read(request, state => {
    if not state.days.has(date) { fail error.not_found() }

    school_clock.check_has_come(date, today)
    paging.reply(
      state.students.all().page(query.cursor, query.limit, (id, _) => view(state, id, date))
    )
  })
}
