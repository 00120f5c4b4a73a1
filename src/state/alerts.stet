// The saved alerts. history.stet decides what they should be.
part of state

pub data SavedAlert { alert: Alert, raised_at: Moment, changed_at: Moment }

pub data AlertIndexes { changed_at: store.Index<Moment> }

pub AlertIndexes is store.Indexes<(Text, Int), SavedAlert> {
  fn add_keys(edit self, _key: (Text, Int), saved: SavedAlert) { @changed_at.add(saved.changed_at) }
}

// Returns the number of the student's alert that now holds this one, after any number of merges.
pub fn State.holder_of(self, student: Str, alert: Alert) -> Int {
  for row in @alerts.all().under(student) {
    if row.value().alert.holds(alert) { return row.key().1 }
  }

  panic("an alert is only merged into one that has its days")
}

fn alert_rules(before: State, after: State, edit tx: Tx) {
  one_alert_for_a_run = after.alerts.all_changes(
    before.alerts,
    ((student, _), was, now) => match (was, now) {
      (_, none) => false
      (some(earlier), some(later)) => later.alert.span.covers(earlier.alert.span)
      (none, some(new)) => not before.alerts.all()
        .under(student)
        .values()
        .any(earlier => earlier.alert.span.overlaps(new.alert.span))
    },
  )
  tx.guard_rule("an alert keeps its days, and no new alert has any of them", one_alert_for_a_run)

  // A change of policy merges none unless the office says that it may.
  merge_consent.check(before, after, tx.user_id)

  tx.guard_rule(
    "the open alerts match the marks and excuses",
    audit.alerts_match_marks(before, after),
  )
}
