// The saved alerts. history.stet decides what they should be.
part of state

pub data SavedAlert { alert: Alert, raised_at: Moment, changed_at: Moment }

pub data AlertIndexes { changed_at: store.Index<Moment> }

pub AlertIndexes is store.Indexes<(Text, Int), SavedAlert> {
  fn add_keys(edit self, _key: (Text, Int), saved: SavedAlert) { @changed_at.add(saved.changed_at) }
}

// Returns the number of the student's alert that now holds this one, after any number of merges.
pub fn State.holder_of(self, student: Str, alert: Alert) -> Int {
  for row in @alerts.all().under(student) {
    if row.value().alert.holds(alert) { return row.key().1 }
  }

  panic("an alert is only merged into one that has its days")
}
