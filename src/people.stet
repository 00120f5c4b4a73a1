// The office adds teachers and guardians, and gives each of them a token.
import codec
import error
import json { Json }
import server/auth
import server/http { Request, Response, Staff }
import server/verbs { Verbs }
import ./paging { Page, PageQuery }
import ./state { database, Name, Person, Role, State }

pub fn add_routes(edit router: http.Router<Text>) {
  router.read("GET /people", list)
  router.write("POST /people", add)
  router.write("POST /people/:id/token", replace_token)
  router.write("DELETE /people/:id/token", revoke_token)
}

pub fn has_role(state: State, id: Str, role: Role) -> Bool {
  state.people.get(id)?.role == some(role)
}

data NewPerson is Json { name: Name, role: Role }
data PersonView is Json { id: Text, name: Text, role: Role, can_sign_in: Bool }

fn view(id: Str, person: Person) -> PersonView {
  PersonView {
    id,
    name: person.name,
    role: person.role,
    can_sign_in: person.token_hash is not none,
  }
}

fn list(_: Staff<Text>, request: Request, query: PageQuery) -> Page<PersonView> {
  database.read(request, state => {
    paging.reply(
      state.people.all().page(query.cursor, query.limit, (id, person) => view(id, person))
    )
  })
}

fn add(caller: Staff<Text>, request: Request, new: NewPerson) -> Response {
  token = auth.new_token()
  database.write(request, caller, (state, tx) => {
    id = tx.new_id()
    person = Person { name: new.name, role: new.role, token_hash: codec.hex(token.hash) }
    state.people.insert(id, person)
    http.json_of(201, view(id, person)).with_token("token", token)
  })
}

fn replace_token(caller: Staff<Text>, request: Request, id: Str) -> Response {
  token = auth.new_token()
  database.write(request, caller, (state, _) => {
    person = Person { ..error.found(state.people.get(id)), token_hash: codec.hex(token.hash) }
    state.people.put(id, person)
    http.json_of(201, view(id, person)).with_token("token", token)
  })
}

// The person stays, since marks and excuses name them.
fn revoke_token(caller: Staff<Text>, request: Request, id: Str) -> Response {
  database.write(request, caller, (state, tx) => {
    tx.allow_when_full()
    if not state.people.update(id, person => { person.token_hash = none }) {
      fail error.not_found()
    }

    http.empty(204)
  })
}
