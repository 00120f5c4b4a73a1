// The office adds classes, and says who teaches each one.
import error
import json { Json }
import server/http { Request, Response, SignedIn, Staff }
import server/verbs { Verbs }
import ./access
import ./paging { Page, PageQuery }
import ./people
import ./state { Class, database, Id, Name, PeriodName, State }

pub fn add_routes(edit router: http.Router<Text>) {
  router.read("GET /classes", list)
  router.write("POST /classes", add)
  router.write("PUT /classes/:id", update)
}

data ClassView is Json { id: Text, name: Text, period: Text, teacher: Text }

fn view(id: Str, class: Class) -> ClassView {
  ClassView { id, name: class.name, period: class.period, teacher: class.teacher }
}

fn list(caller: SignedIn<Text>, request: Request, query: PageQuery) -> Page<ClassView> {
  database.read(request, state => {
    if access.is_office(caller) {
      return paging.reply(
        state.classes.all().page(query.cursor, query.limit, (id, class) => view(id, class))
      )
    }

    own = state.classes.all_with_key(it => it.teacher, caller.id)
    paging.reply(own.page(query.cursor, query.limit, (id, class) => view(id, class)))
  })
}

fn check_teacher(state: State, id: Str) {
  if not people.has_role(state, id, :teacher) {
    fail error.bad_request("the teacher has to be a person with that role", code: "not_a_teacher")
  }
}

data NewClass is Json { name: Name, period: PeriodName, teacher: Id }

fn add(caller: Staff<Text>, request: Request, new: NewClass) -> Response {
  database.write(request, caller, (state, tx) => {
    check_teacher(state, new.teacher)
    id = tx.new_id()
    class = Class { name: new.name, period: new.period, teacher: new.teacher }
    state.classes.insert(id, class)
    http.json_of(201, view(id, class))
  })
}

// A class keeps its period, since moving it would change the minutes of every past day.
data ClassChanges is Json { name: Name, teacher: Id }

fn update(caller: Staff<Text>, request: Request, id: Str, changes: ClassChanges) -> Response {
  database.write(request, caller, (state, _) => {
    class = Class {
      ..error.found(state.classes.get(id)),
      name: changes.name,
      teacher: changes.teacher,
    }

    check_teacher(state, class.teacher)
    state.classes.put(id, class)
    http.json_of(200, view(id, class))
  })
}
