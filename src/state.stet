// The stored data. Rows are kept in memory, and each change is synced to a log on disk before its
// response is sent. Each part has one subject's rows, their lookups and the rules for changing
// them.
part state/records, state/marks, state/excuses, state/alerts, state/follow_ups

import error
import json { Json }
import time { Date }
import server/saved_state { Tx }
import server/store
import ./audit
import ./excuse_index { Excuses }
import ./excuse_life { Excuse }
import ./history { Alert, AlertStatus }
import ./merge_consent
import ./recalculation
import ./rollup { Mark, Minutes, Tally, Thresholds }
import ./upgrade

// The role that office staff sign in with. Teachers and guardians have 0.
pub const office_role = 1

pub type State {
  pub people: store.Table<Text, Person, store.InMemory, PersonIndexes> = store.Table(),
  pub students: store.Table<Text, Student, store.InMemory, StudentIndexes> = store.Table(),
  pub classes: store.Table<Text, Class, store.InMemory, ClassIndexes> = store.Table(),
  pub days: store.Table<Date, SchoolDay> = store.Table(),

  // Each holds from its date until the next one's.
  pub policies: store.Table<Date, Policy> = store.Table(),

  // By student. Each holds from its date until their next one's.
  pub schedules: store.Table<(Text, Date), Schedule, store.InMemory, ScheduleIndexes> =
    store.Table(),

  // By student, date and period, so a mark follows a student to any other class in its period.
  pub period_marks: store.Table<(Text, Date, Text), Marking> = store.Table(),
  pub excuses: Excuses = store.Table(),

  // Only recalculation.stet edits these two. A student has a tally for each day with any unexcused
  // minutes, and their alerts are numbered from 1.
  pub tallies: store.Table<(Text, Date), Tally> = store.Table(),
  pub alerts: store.Table<(Text, Int), SavedAlert, store.InMemory, AlertIndexes> = store.Table(),

  // By student, and numbered from 1 in the order saved, so a merge has nothing to move or reorder.
  pub follow_ups: store.Table<(Text, Int), FollowUp, store.InMemory, FollowUpIndexes> =
    store.Table(),

  // By alert. A follow-up sets or clears its date, and a merge hands it to the alert that's kept.
  pub review_dates: store.Table<(Text, Int), Date> = store.Table(),

  // Only merge_consent.stet uses this, and says why it's a count for each member of staff.
  pub merge_consents: store.Table<Text, Int, store.Unsaved> = store.Table(),

  // An earlier release's marks, by student, date and class. upgrade.stet empties this at the start.
  pub class_marks: store.Table<(Text, Date, Text), Marking> = store.Table(),
}

pub State is store.Tables { class_marks as "marks" }

pub const database = saved_state.Database<State>.new()

pub State is saved_state.Stored {
  // A token may be revoked while a request that used it is still running.
  fn check_caller(self, user: saved_state.AppUser, _now: Moment) {
    hash = user.key_hash else return
    if @people.get(user.id)?.token_hash != some(hash) { fail error.new(401, code: "token_revoked") }
  }

  fn add_to_change(before: State, edit after: State, edit tx: Tx) {
    recalculation.run(before, edit after, tx.now)
  }

  // This runs after every change, whichever route made it. If a rule is broken, nothing is saved.
  fn rules(before: State, after: State, edit tx: Tx) {
    // A new table won't compile until it's listed here, as a reminder to give it rules.
    State {
      people: _,
      students: _,
      classes: _,
      days: _,
      policies: _,
      schedules: _,
      period_marks: _,
      excuses: _,
      tallies: _,
      alerts: _,
      follow_ups: _,
      review_dates: _,
      merge_consents: _,
      class_marks: _,
    } = after

    // Keep one `proved require` here. Only then are those in the parts proved of each route, and
    // not of every possible change.
    kept_office_keeps_records = tx.keeps_rule(
      "only the office changes the school's records",
      only_office_changes_records(before, after, tx),
    )
    proved require kept_office_keeps_records

    record_rules(before, after, edit tx)
    mark_rules(before, after, edit tx)
    excuse_rules(before, after, edit tx)
    alert_rules(before, after, edit tx)
    follow_up_rules(before, after, edit tx)
  }
}

fn is_by_office(tx: Tx) -> Bool { tx.role >= office_role }
