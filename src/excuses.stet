// Guardians send and extend excuses, and the office approves or denies them.
import error
import json { Json }
import time { Date }
import server/http { Request, Response, SignedIn, Staff }
import server/verbs { Verbs }
import ./access
import ./excuse_life { Excuse, ExcuseReason, ExcuseStatus, Letter, PeriodNames }
import ./paging { Page, PageQuery }
import ./state { database, Id, State }

pub fn add_routes(edit router: http.Router<Text>) {
  router.read("GET /excuses", list)
  router.write("POST /excuses", send)
  router.write("POST /excuses/:id/extend", extend)
  router.write("POST /excuses/:id/deny-extension", deny_extension)

  // A decision may recalculate all of a child's four years.
  router.with(http.Options { cpu: 10s }, group => {
    group.write("POST /excuses/:id/approve", approve)
    group.write("POST /excuses/:id/deny", deny)
  })
}

data ExcuseView is Json {
  id: Text,
  student: Text,
  from: Date,
  through: Date,
  periods: PeriodNames?,
  reason: Text,
  status: ExcuseStatus,
  sent_by: Text,
  sent_at: Moment,
  extended_at: Moment?,
  approved_through: Date?,  // only while an extension of an approved excuse waits for the office
  denied_through: Date?,
  decided_by: Text?,
  decided_at: Moment?,
}

fn view(id: Str, excuse: Excuse) -> ExcuseView {
  Letter { student, from, periods, reason, by, at, .. } = excuse.letter
  ExcuseView {
    id,
    student,
    from,
    through: excuse.through(),
    periods,
    reason,
    status: excuse.status(),
    sent_by: by,
    sent_at: at,
    extended_at: excuse.extension?.at,
    approved_through: if excuse.status() is :pending { excuse.approved_through() } else { none },
    denied_through: excuse.extension?.denied_through,
    decided_by: excuse.decision?.by,
    decided_at: excuse.decision?.at,
  }
}

data Filter is http.Query { status: ExcuseStatus? }

// Oldest first.
fn list(
  caller: SignedIn<Text>,
  request: Request,
  filter: Filter,
  query: PageQuery,
) -> Page<ExcuseView> {
  database.read(request, state => {
    page = state.excuses.all().page(query.cursor, query.limit, (id, excuse) => {
      is_wanted = filter.status is none or filter.status == some(excuse.status())
      if is_wanted and access.may_see_excuse(state, caller, excuse) {
        view(id, excuse)
      } else {
        none
      }
    })

    paging.reply(page)
  })
}

data NewExcuse {
  student: Id,
  from: Date,
  through: Date,
  periods: PeriodNames?,
  reason: ExcuseReason,
} where from <= through, "through can't be before from"

NewExcuse is Json

// Otherwise an excuse for a misspelled period could be approved, and excuse nothing.
fn check_periods(state: State, new: NewExcuse) {
  periods = new.periods else return
  classes = state.classes_by_period(new.student, new.from)
  if not periods.all(period => classes.has(period)) {
    fail error.bad_request(
      "the student has no class in one of those periods",
      code: "unknown_period",
    )
  }
}

fn send(caller: SignedIn<Text>, request: Request, new: NewExcuse) -> Response {
  database.write(request, caller, (state, tx) => {
    access.check_may_excuse(state, tx, new.student)
    check_periods(state, new)

    NewExcuse { student, from, through, periods, reason } = new
    letter = Letter { student, from, through, periods, reason, by: tx.user_id, at: tx.now }
    id = tx.new_id()
    excuse = Excuse { letter, decision: none }
    state.excuses.insert(id, excuse)
    http.json_of(201, view(id, excuse))
  })
}

data NewLastDate is Json { through: Date }

fn extend(caller: SignedIn<Text>, request: Request, id: Str, new: NewLastDate) -> Response {
  database.write(request, caller, (state, tx) => {
    save(edit state, id, access.excuse_to_extend(state, tx, id).extended(new.through, tx.now))
  })
}

data Approval is Json { through: Date? }

fn approve(
  caller: Staff<Text>,
  request: Request,
  id: Str,
  body: http.Body,
  approval: http.Later<Approval>,
) -> Response {
  named = if body.bytes.is_empty() { none } else { approval.read().through }
  database.write(request, caller, (state, tx) => {
    excuse = error.found(state.excuses.get(id))
    save(edit state, id, excuse.approved(named, tx.user_id, tx.now))
  })
}

fn deny(caller: Staff<Text>, request: Request, id: Str) -> Response {
  database.write(request, caller, (state, tx) => {
    save(edit state, id, error.found(state.excuses.get(id)).denied(tx.user_id, tx.now))
  })
}

fn deny_extension(caller: Staff<Text>, request: Request, id: Str) -> Response {
  database.write(request, caller, (state, _) => {
    save(edit state, id, error.found(state.excuses.get(id)).without_added_days())
  })
}

fn save(edit state: State, id: Str, excuse: Excuse) -> Response {
  state.excuses.put(id, excuse)
  http.json_of(200, view(id, excuse))
}
