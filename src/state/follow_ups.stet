// The office's follow-ups, and the review dates that they set.
part of state

pub type Note = Text where 1 <= it.size <= 2_000

// A call or a letter about an alert. `alert` is the number that it was made on, even after a merge.
pub data FollowUp {
  note: Note,
  days: List<Date>,
  review_on: Date?,
  alert: Int,
  alert_status: AlertStatus,
  by: Text,
  at: Moment,
}

pub data FollowUpIndexes { named: store.Index<(Text, Date)> }  // by student and each of `days`

pub FollowUpIndexes is store.Indexes<(Text, Int), FollowUp> {
  fn add_keys(edit self, key: (Text, Int), follow_up: FollowUp) {
    claim every other: (Text, Date) {
      @named.has(other)
        == ((old @named).has(other) or (other.0 == key.0 and follow_up.days.has(other.1)))
    }

    for date in follow_up.days { @named.add((key.0, date)) }
  }
}

// Whether the follow-up was made on this alert of the student's, or on one that it has taken over.
pub fn State.is_under(self, student: Str, follow_up: FollowUp, alert: Alert) -> Bool {
  made_on = @alerts.get((student, follow_up.alert)) else panic("alerts are never removed")
  alert.holds(made_on.alert)
}

fn follow_up_rules(before: State, after: State, edit tx: Tx) {
  State { follow_ups, review_dates, alerts, .. } = after

  office_follows_up = follow_ups.all_changes(
    before.follow_ups,
    ((student, _), was, now) => match (was, now) {
      (none, some(new)) =>
        is_by_office(tx) and new.by == tx.user_id and before.alerts.has((student, new.alert))
      else => was == now
    },
  )

  kept_office_follows_up =
    tx.keeps_rule("a follow-up stays as the office saved it, on an alert", office_follows_up)
  proved require kept_office_follows_up

  no_review_lost = review_dates.all_changes(before.review_dates, ((student, number), was, _) => {
    if follow_ups.count_under(student) > before.follow_ups.count_under(student) { return true }

    due = was else return true
    alerts.get((student, number)) is some(saved)
      and review_dates.get((student, after.holder_of(student, saved.alert))) is some(kept)
      and kept <= due
  })

  tx.guard_rule("only a follow-up puts off or clears a review date", no_review_lost)
}
