// The office says which classes a student takes from each date on.
import error
import json { Json }
import time { Date }
import server/http { Request, Response, SignedIn, Staff }
import server/verbs { Verbs }
import ./access
import ./paging { Page, PageQuery }
import ./state { ClassIds, database, Schedule, State }

pub fn add_routes(edit router: http.Router<Text>) {
  router.read("GET /students/:id/schedules", list)

  // One of these may recalculate all of a child's four years.
  router.with(http.Options { cpu: 10s }, group => {
    group.write("PUT /students/:id/schedules/:from", put)
    group.write("DELETE /students/:id/schedules/:from", remove)
  })
}

data ScheduleView is Json { from: Date, classes: List<Text> }

fn list(caller: SignedIn<Text>, request: Request, id: Str, query: PageQuery) -> Page<ScheduleView> {
  database.read(request, state => {
    access.check_may_see_student(state, caller, id)
    page = state.schedules.all()
      .under(id)
      .page(query.cursor, query.limit, ((_, from), schedule) => {
        ScheduleView { from, classes: schedule.classes }
      })

    paging.reply(page)
  })
}

// Two classes in one period would count its minutes twice.
fn check_classes(state: State, ids: [Text]) {
  var periods = Set<Text>()
  for id in ids {
    class = state.classes.get(id)
      else fail error.bad_request("a class doesn't exist", code: "unknown_class")
    if periods.has(class.period) {
      fail error.bad_request("two classes are in the same period", code: "period_clash")
    }

    periods.add(class.period)
  }
}

data ScheduleFields is Json { classes: ClassIds }

fn put(
  caller: Staff<Text>,
  request: Request,
  id: Str,
  from: Date,
  fields: ScheduleFields,
) -> Response {
  database.write(request, caller, (state, _) => {
    if not state.students.has(id) { fail error.not_found() }

    check_classes(state, fields.classes)
    state.schedules.put((id, from), Schedule { classes: fields.classes })
    http.json_of(200, ScheduleView { from, classes: fields.classes })
  })
}

fn remove(caller: Staff<Text>, request: Request, id: Str, from: Date) -> Response {
  database.write(request, caller, (state, _) => {
    if not state.schedules.has((id, from)) { fail error.not_found() }

    state.schedules.remove((id, from))
    http.empty(204)
  })
}
