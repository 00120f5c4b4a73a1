// The office adds students, and says who their guardians are.
import error
import json { Json }
import server/http { Request, Response, SignedIn, Staff }
import server/verbs { Verbs }
import ./access
import ./paging { Page, PageQuery }
import ./people
import ./state { database, Guardians, Name, State, Student }

pub fn add_routes(edit router: http.Router<Text>) {
  router.read("GET /students", list)
  router.write("POST /students", add)
  router.write("PUT /students/:id", update)
}

data StudentFields is Json { name: Name, guardians: Guardians }

// Only the office is told who the guardians are.
data StudentView is Json { id: Text, name: Text, guardians: List<Text>? }

fn office_view(id: Str, student: Student) -> StudentView {
  StudentView { id, name: student.name, guardians: student.guardians }
}

fn list(caller: SignedIn<Text>, request: Request, query: PageQuery) -> Page<StudentView> {
  database.read(request, state => {
    if access.is_office(caller) {
      return paging.reply(
        state.students.all()
          .page(query.cursor, query.limit, (id, student) => office_view(id, student))
      )
    }

    children = state.students.all_with_key(it => it.guardian, caller.id)
    paging.reply(children.page(query.cursor, query.limit, (id, student) => StudentView {
      id,
      name: student.name,
      guardians: none,
    }))
  })
}

fn student_from(state: State, fields: StudentFields) -> Student {
  if not fields.guardians.all(id => people.has_role(state, id, :guardian)) {
    fail error.bad_request(
      "each guardian has to be a person with that role",
      code: "not_a_guardian",
    )
  }

  Student { name: fields.name, guardians: fields.guardians }
}

fn add(caller: Staff<Text>, request: Request, fields: StudentFields) -> Response {
  database.write(request, caller, (state, tx) => {
    id = tx.new_id()
    student = student_from(state, fields)
    state.students.insert(id, student)
    http.json_of(201, office_view(id, student))
  })
}

fn update(caller: Staff<Text>, request: Request, id: Str, fields: StudentFields) -> Response {
  database.write(request, caller, (state, tx) => {
    before = error.found(state.students.get(id))
    student = student_from(state, fields)

    // A repeated request gets its stored response without any access check.
    for guardian in before.guardians {
      if not student.guardians.has(guardian) { tx.withhold_stored_responses(guardian) }
    }

    state.students.put(id, student)
    http.json_of(200, office_view(id, student))
  })
}
