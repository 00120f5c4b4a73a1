// The office says which dates are school days, and how long their periods are.
import error
import json { Json }
import time { Date }
import server/http { Request, Response, SignedIn, Staff }
import server/verbs { Verbs }
import ./paging { Page, PageQuery }
import ./policies
import ./state { database, Period, Periods, SchoolDay }

pub fn add_routes(edit router: http.Router<Text>) {
  router.read("GET /days", list_days)

  // One of these may recalculate years of alerts for the whole school.
  router.with(http.Options { cpu: 10s }, group => {
    group.write("PUT /days/:date", put_day)
    group.write("DELETE /days/:date", remove_day)
  })
}

data DayView is Json { date: Date, periods: List<Period> }

fn list_days(_: SignedIn<Text>, request: Request, query: PageQuery) -> Page<DayView> {
  database.read(request, state => {
    paging.reply(state.days.all()
      .page(query.cursor, query.limit, (date, day) => DayView { date, periods: day.periods }))
  })
}

data DayFields is Json { periods: Periods }

fn put_day(caller: Staff<Text>, request: Request, date: Date, day: DayFields) -> Response {
  database.write(request, caller, (state, _) => {
    state.days.put(date, SchoolDay { periods: day.periods })
    policies.check_days_have_policy(state)
    http.json_of(200, DayView { date, periods: day.periods })
  })
}

fn remove_day(caller: Staff<Text>, request: Request, date: Date) -> Response {
  database.write(request, caller, (state, _) => {
    if not state.days.has(date) { fail error.not_found() }

    state.days.remove(date)
    http.empty(204)
  })
}
