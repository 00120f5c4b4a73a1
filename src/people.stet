// The office adds teachers and guardians, and gives each of them a token.
import codec
import json { Json }
import server/auth
import server/http { Request, Response, Staff }
import server/verbs { Verbs }
import ./state { database, Name, Person, Role }

pub fn add_routes(edit router: http.Router<Text>) { router.write("POST /people", add) }

data NewPerson is Json { name: Name, role: Role }
data PersonView is Json { id: Text, name: Text, role: Role, can_sign_in: Bool }

fn view(id: Str, person: Person) -> PersonView {
  PersonView {
    id,
    name: person.name,
    role: person.role,
    can_sign_in: person.token_hash is not none,
  }
}

fn add(caller: Staff<Text>, request: Request, new: NewPerson) -> Response {
  token = auth.new_token()
  database.write(request, caller, (state, tx) => {
    id = tx.new_id()
    person = Person { name: new.name, role: new.role, token_hash: codec.hex(token.hash) }
    state.people.insert(id, person)
    http.json_of(201, view(id, person)).with_token("token", token)
  })
}
