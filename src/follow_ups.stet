// The office records its calls and letters beside an alert.
import error
import json { Json }
import time { Date }
import server/http { Request, Response, Staff }
import server/verbs { Verbs }
import ./history { Alert, AlertStatus }
import ./paging { Page, PageQuery }
import ./state { database, FollowUp, Note, State }
import ./unexcused

pub fn add_routes(edit router: http.Router<Text>) {
  router.read("GET /alerts/:student/:number/follow-ups", list)
  router.write("POST /alerts/:student/:number/follow-ups", add)
}

data FollowUpView is Json {
  note: Text,
  days: List<Date>?,
  review_on: Date?,
  alert: Int,
  alert_status: AlertStatus,
  by: Text,
  at: Moment,
}

fn view(follow_up: FollowUp) -> FollowUpView {
  FollowUp { note, days, review_on, alert, alert_status, by, at } = follow_up
  FollowUpView {
    note,
    days: if days.is_empty() { none } else { days },
    review_on,
    alert,
    alert_status,
    by,
    at,
  }
}

fn unmerged_alert(state: State, student: Str, number: Int) -> Alert {
  alert = error.found(state.alerts.get((student, number))).alert
  if alert.status is :merged {
    fail error.conflict("that alert was merged into another", code: "alert_merged")
  }

  alert
}

// Oldest first.
fn list(
  _: Staff<Text>,
  request: Request,
  student: Str,
  number: Int,
  query: PageQuery,
) -> Page<FollowUpView> {
  database.read(request, state => {
    alert = unmerged_alert(state, student, number)
    page = state.follow_ups.all().under(student).page(query.cursor, query.limit, (_, follow_up) => {
      if state.is_under(student, follow_up, alert) { view(follow_up) } else { none }
    })

    paging.reply(page)
  })
}

type Days = List<Date>
  where not it.is_empty(), "can't be empty", Set.of(it).size == it.size, "can't repeat a date"

data NewFollowUp is Json { note: Note, days: Days?, review_on: Date? }

fn add(
  caller: Staff<Text>,
  request: Request,
  student: Str,
  number: Int,
  new: NewFollowUp,
) -> Response {
  database.write(request, caller, (state, tx) => {
    http.json_of(201, view(save(edit state, student, number, new, tx.user_id, tx.now)))
  })
}

fn save(
  edit state: State,
  student: Str,
  number: Int,
  new: NewFollowUp,
  by: Str,
  at: Moment,
) -> FollowUp {
  claim identical(state, State {
    ..old state,
    follow_ups: state.follow_ups,
    review_dates: state.review_dates,
  })

  // It's saved as it was sent. A day that the office didn't name would drop off its list.
  claim if succeeds {
    result.note == new.note
      and result.review_on == new.review_on
      and result.alert == number
      and state.alerts.row((student, number))?.alert.status == some(result.alert_status)
      and (any place: Int { state.follow_ups.row((student, place)) == some(result) })
      and every date: Date {
        result.days.has(date) == (new.days is some(sent) and sent.has(date))
      }
  }

  claim if succeeds { state.review_dates.row((student, number)) == new.review_on }
  claim state.review_dates.differs_only_at((old state).review_dates, (student, number))

  alert = unmerged_alert(state, student, number)
  days: List<Date> = if new.days is some(named) { named.sorted() } else { [] }
  if not Set.of(unexcused.days_in_alert(state, student, alert)).has_all(Set.of(days)) {
    fail error.conflict("a date isn't one of the alert's unexcused days", code: "not_unexcused_day")
  }

  follow_up = FollowUp {
    note: new.note,
    days,
    review_on: new.review_on,
    alert: number,
    alert_status: alert.status,
    by,
    at,
  }

  state.follow_ups.insert((student, state.follow_ups.count_under(student) + 1), follow_up)
  if new.review_on is some(date) {
    state.review_dates.put((student, number), date)
  } else {
    state.review_dates.remove((student, number))
  }

  follow_up
}
