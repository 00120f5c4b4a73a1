// Who is asking, and what they may see and do. A route that's only for the office takes a `Staff`.
// Every other test of the caller is here.
import codec
import error
import server/auth
import server/config
import server/http { SignedIn }
import server/saved_state { Tx }
import ./excuse_life { Excuse }
import ./state { Class, database, office_role, State }

// Office staff are named in a setting, so no request can make more of them. Everyone else has a
// token that the office issued.
pub fn sign_in(office_tokens: config.Tokens, request: http.SignInRequest) -> auth.SignIn<Text> {
  if auth.verify_token(request.bearer(), office_tokens) is some(staff) {
    return auth.by_proof(staff, office_role)
  }

  auth.by_hash(request.bearer(), hash => {
    (id, _) =
      database.state().people.find(it => it.token_hash, codec.hex(hash)) else return :unknown
    :found(id, 0)
  })
}

pub fn is_office(caller: SignedIn<Text>) -> Bool { caller.role >= office_role }

// Someone else's child gets 404, as if they didn't exist.
pub fn check_may_see_student(state: State, caller: SignedIn<Text>, student: Str) {
  claim if caller.role < office_role { succeeds == state.is_guardian(caller.id, student) }

  may_see = if is_office(caller) {
    state.students.has(student)
  } else {
    state.is_guardian(caller.id, student)
  }

  if not may_see { fail error.not_found() }
}

pub fn class_to_see(state: State, caller: SignedIn<Text>, id: Str) -> Class {
  claim if caller.role < office_role { succeeds == state.teaches(caller.id, id) }

  if not is_office(caller) and not state.teaches(caller.id, id) { fail error.not_found() }

  error.found(state.classes.get(id))
}

pub fn class_to_mark(state: State, tx: Tx, id: Str) -> Class {
  claim succeeds == (tx.role < office_role and state.teaches(tx.user_id, id))

  if tx.role >= office_role {
    fail error.forbidden("only its teacher marks a class", code: "not_the_teacher")
  }

  if not state.teaches(tx.user_id, id) { fail error.not_found() }

  error.found(state.classes.get(id))
}

pub fn check_may_excuse(state: State, tx: Tx, student: Str) {
  claim succeeds == (tx.role < office_role and state.is_guardian(tx.user_id, student))

  if tx.role >= office_role {
    fail error.forbidden("only a guardian sends an excuse", code: "not_the_guardian")
  }

  if not state.is_guardian(tx.user_id, student) { fail error.not_found() }
}

pub fn excuse_to_extend(state: State, tx: Tx, id: Str) -> Excuse {
  claim succeeds
    == (tx.role < office_role
      and state.excuses.row(id) is some(saved)
      and saved.letter.by == tx.user_id
      and state.is_guardian(tx.user_id, saved.letter.student))

  claim if succeeds { state.excuses.row(id) == some(result) }

  if tx.role >= office_role {
    fail error.forbidden("only a guardian extends an excuse", code: "not_the_guardian")
  }

  excuse = error.found(state.excuses.get(id))
  if excuse.letter.by != tx.user_id or not state.is_guardian(tx.user_id, excuse.letter.student) {
    fail error.not_found()
  }

  excuse
}

// A reason may be private, so a child's guardians don't see each other's excuses.
pub fn may_see_excuse(state: State, caller: SignedIn<Text>, excuse: Excuse) -> Bool {
  claim if result and caller.role < office_role {
    state.is_guardian(caller.id, excuse.letter.student)
  }

  claim if caller.role < office_role and state.is_guardian(caller.id, excuse.letter.student) {
    result == (excuse.letter.by == caller.id)
  }

  is_office(caller)
    or (excuse.letter.by == caller.id and state.is_guardian(caller.id, excuse.letter.student))
}
