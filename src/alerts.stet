// The office reads the alerts, which recalculation.stet raises and withdraws.
import json { Json }
import time { Date }
import server/http { Request, Staff }
import server/verbs { Verbs }
import ./attention { AttentionReason }
import ./history { Alert, AlertStatus }
import ./paging { Page, PageQuery }
import ./query { TrueOrFalse }
import ./school_clock
import ./state { database, SavedAlert, State }
import ./unexcused

pub fn add_routes(edit router: http.Router<Text>) { router.read("GET /alerts", list) }

data AlertView is Json {
  student: Text,
  student_name: Text,
  number: Int,
  status: AlertStatus,
  merged_into: Int?,
  from: Date,
  through: Date,
  unexcused_days: List<Date>,
  new_days: List<Date>,
  review_on: Date?,
  attention: List<AttentionReason>,
  raised_at: Moment,
  changed_at: Moment,
}

fn view(state: State, student: Str, number: Int, saved: SavedAlert, today: Date) -> AlertView {
  // The harm: an absence that nobody has dealt with drops off the office's list.
  claim every date: Date {
    if saved.alert.status is :open
        and saved.alert.span.has(date.day_number())
        and not attention.is_named(state, student, date)
        and unexcused.is_unexcused_on(state, student, date) {
      result.new_days.has(date) and result.attention.has(:new_days)
    }
  }

  // The opposite harm: a day that was dealt with comes back.
  claim every date in result.new_days { not attention.is_named(state, student, date) }
  claim result.attention.has(:new_days)
    == (saved.alert.status is :open and result.new_days.size > 0)
  claim result.attention.has(:review_due)
    == (state.review_dates.row((student, number)) is some(date) and date <= today)

  Alert { span, status } = saved.alert
  unexcused_days = unexcused.days_in_alert(state, student, saved.alert)
  new_days = attention.new_days(state, student, unexcused_days)
  review_on = state.review_dates.get((student, number))
  AlertView {
    student,
    student_name: state.students.get(student)?.name else panic("students are never removed"),
    number,
    status,
    merged_into: if status is :merged { state.holder_of(student, saved.alert) } else { none },
    from: Date.from_day_number(span.first),
    through: Date.from_day_number(span.last),
    unexcused_days,
    new_days,
    review_on,
    attention: attention.reasons(state, student, saved.alert, new_days, review_on, today),
    raised_at: saved.raised_at,
    changed_at: saved.changed_at,
  }
}

data Filter is http.Query { status: AlertStatus?, student: Text? }

// This is apart from `Filter`, where an empty value filters nothing. Here it gets 400.
data AttentionFilter { needs_attention: TrueOrFalse? }
AttentionFilter is http.Query { null_is_none = false }

// The latest to change comes first, so an old alert that's reopened isn't overlooked.
fn list(
  _: Staff<Text>,
  request: Request,
  filter: Filter,
  by_attention: AttentionFilter,
  query: PageQuery,
) -> Page<AlertView> {
  today = school_clock.today()
  database.read(request, state => {
    latest_first = state.alerts.all_by(it => it.changed_at).reversed()
    page = latest_first.page(query.cursor, query.limit, ((student, number), saved) => {
      if filter.status is some(wanted) and wanted != saved.alert.status { return none }
      if filter.student is some(wanted) and wanted != student { return none }

      shown = view(state, student, number, saved, today)
      has_reason = not shown.attention.is_empty()
      if by_attention.needs_attention is some(wanted) and wanted.is_true != has_reason {
        return none
      }

      shown
    })

    paging.reply(page)
  })
}
