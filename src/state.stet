// The stored data, and the rules that every change to it follows. Rows are kept in memory, and each
// change is synced to a log on disk before its response is sent.
import error
import json { Json }
import time { Date }
import server/saved_state { Tx }
import server/store
import ./audit
import ./excuse_index { Excuses }
import ./history { Alert }
import ./recalculation
import ./rollup { Mark, Minutes, Tally, Thresholds }
import ./upgrade

// The role that office staff sign in with. Teachers and guardians have 0.
pub const office_role = 1

// The server makes every id. This limit is for those that a client sends.
pub type Id = Text where it.size <= 64

pub type Name = Text where 1 <= it.size <= 200

pub type Role = teacher | guardian
pub Role is Json

// A teacher or a guardian. Without a token's hash, they can't sign in.
pub data Person { name: Name, role: Role, token_hash: Text? }

pub data PersonIndexes { token_hash: store.Index<Text> }

pub PersonIndexes is store.Indexes<Text, Person> {
  fn add_keys(edit self, _id: Text, person: Person) {
    if person.token_hash is some(hash) { @token_hash.add_unique(hash) }
  }
}

pub type Guardians = List<Id> where it.size <= 20

pub data Student { name: Name, guardians: Guardians }

pub data StudentIndexes { guardian: store.Index<Text> }

pub StudentIndexes is store.Indexes<Text, Student> {
  fn add_keys(edit self, _id: Text, student: Student) {
    for guardian in student.guardians { @guardian.add(guardian) }
  }
}

// What the school calls a period, such as "3" or "homeroom".
pub type PeriodName = Text where 1 <= it.size <= 40

// A class meets on each school day that has its period.
pub data Class { name: Name, period: PeriodName, teacher: Text }

pub data ClassIndexes { teacher: store.Index<Text> }

pub ClassIndexes is store.Indexes<Text, Class> {
  fn add_keys(edit self, _id: Text, class: Class) { @teacher.add(class.teacher) }
}

pub data Period { name: PeriodName, minutes: Minutes }
pub Period is Json

pub type Periods = List<Period>
  where 1 <= it.size <= 50, "has to have 1 to 50 periods",
    it.sum(period => Int(period.minutes)) <= 24 * 60, "has to fit in a day",
    it.all(period => it.count(other => other.name == period.name) == 1), "can't repeat a name"

pub data SchoolDay { periods: Periods }

pub fn SchoolDay.period(self, name: Str) -> Period? {
  @periods.first_where(period => period.name == name)
}

// So many unexcused days in any `window_days` school days in a row raise an alert. Windows of one
// day would share no absence, and so make a new run of each day.
pub data AlertRule { window_days: Int, unexcused_days: Int }
  where window_days >= 2, "window_days has to be at least 2",
    1 <= unexcused_days <= window_days, "unexcused_days has to be from 1 to window_days"

pub AlertRule is Json

pub data Policy { thresholds: Thresholds, alert: AlertRule }

pub type ClassIds = List<Id> where it.size <= 100

// A student who leaves the school gets a schedule with no classes.
pub data Schedule { classes: ClassIds }

pub data ScheduleIndexes { class: store.Index<Text> }

pub ScheduleIndexes is store.Indexes<(Text, Date), Schedule> {
  fn add_keys(edit self, _key: (Text, Date), schedule: Schedule) {
    for class in schedule.classes { @class.add(class) }
  }
}

pub data Marking { mark: Mark, by: Text, at: Moment }

pub data SavedAlert { alert: Alert, raised_at: Moment, changed_at: Moment }

pub data AlertIndexes { changed_at: store.Index<Moment> }

pub AlertIndexes is store.Indexes<(Text, Int), SavedAlert> {
  fn add_keys(edit self, _key: (Text, Int), saved: SavedAlert) { @changed_at.add(saved.changed_at) }
}

pub type Note = Text where 1 <= it.size <= 2_000

// A call or a letter about an alert. `alert` is the number that it was made on, even after a merge.
pub data FollowUp {
  note: Note,
  days: List<Date>,
  review_on: Date?,
  alert: Int,
  alert_status: history.Status,
  by: Text,
  at: Moment,
}

pub data FollowUpIndexes { named: store.Index<(Text, Date)> }  // by student and each of `days`

pub FollowUpIndexes is store.Indexes<(Text, Int), FollowUp> {
  fn add_keys(edit self, key: (Text, Int), follow_up: FollowUp) {
    claim every other: (Text, Date) {
      @named.has(other)
        == ((old @named).has(other) or (other.0 == key.0 and follow_up.days.has(other.1)))
    }

    for date in follow_up.days { @named.add((key.0, date)) }
  }
}

pub type State {
  pub people: store.Table<Text, Person, store.InMemory, PersonIndexes> = store.Table(),
  pub students: store.Table<Text, Student, store.InMemory, StudentIndexes> = store.Table(),
  pub classes: store.Table<Text, Class, store.InMemory, ClassIndexes> = store.Table(),
  pub days: store.Table<Date, SchoolDay> = store.Table(),

  // Each holds from its date until the next one's.
  pub policies: store.Table<Date, Policy> = store.Table(),

  // By student. Each holds from its date until their next one's.
  pub schedules: store.Table<(Text, Date), Schedule, store.InMemory, ScheduleIndexes> =
    store.Table(),

  // By student, date and period, so a mark follows a student to any other class in its period.
  pub period_marks: store.Table<(Text, Date, Text), Marking> = store.Table(),
  pub excuses: Excuses = store.Table(),

  // Only recalculation.stet edits these two. A student has a tally for each day with any unexcused
  // minutes, and their alerts are numbered from 1.
  pub tallies: store.Table<(Text, Date), Tally> = store.Table(),
  pub alerts: store.Table<(Text, Int), SavedAlert, store.InMemory, AlertIndexes> = store.Table(),

  // By student, and numbered from 1 in the order saved, so a merge has nothing to move or reorder.
  pub follow_ups: store.Table<(Text, Int), FollowUp, store.InMemory, FollowUpIndexes> =
    store.Table(),

  // By alert. A follow-up sets or clears its date, and a merge hands it to the alert that's kept.
  pub review_dates: store.Table<(Text, Int), Date> = store.Table(),

  // By member of staff, how often they've said that a change of policy may merge alerts. This is
  // only to tell the rules, which can't see a request.
  pub merge_consents: store.Table<Text, Int, store.Unsaved> = store.Table(),

  // An earlier release's marks, by student, date and class. upgrade.stet empties this at the start.
  pub class_marks: store.Table<(Text, Date, Text), Marking> = store.Table(),
}

pub State is store.Tables { class_marks as "marks" }

pub const database = saved_state.Database<State>.new()

pub fn State.is_guardian(self, user_id: Str, student: Str) -> Bool {
  // The rules share this test and the next with the routes, so each has a claim of its own.
  claim result
    == (@students.row(student) is some(child) and any id in child.guardians { id == user_id })

  @students.get(student) is some(child) and child.guardians.any(id => id == user_id)
}

pub fn State.teaches(self, user_id: Str, class: Str) -> Bool {
  claim result == (@classes.row(class)?.teacher is some(teacher) and teacher == user_id)

  @classes.get(class) is some(found) and found.teacher == user_id
}

pub fn State.classes_of(self, student: Str, date: Date) -> List<Text> {
  for row in @schedules.all().under(student).through((student, date)).reversed() {
    return row.value().classes
  }

  []
}

pub fn State.period_of(self, class: Str) -> Text {
  @classes.get(class)?.period else panic("classes are never removed")
}

// Whether the user teaches the class that the student has in that period, on that date.
fn State.teaches_student(self, user_id: Str, student: Str, date: Date, period: Str) -> Bool {
  claim result == any id in @classes_of(student, date) {
    @classes.row(id) is some(class) and class.period == period and class.teacher == user_id
  }

  @classes_of(student, date).any(id => {
    @classes.get(id) is some(class) and class.period == period and class.teacher == user_id
  })
}

pub fn State.classes_by_period(self, student: Str, date: Date) -> Map<Text, Text> {
  claim every period, id in result {
    @classes_of(student, date).has(id)
      and @classes.row(id) is some(class)
      and class.period == period
  }

  claim every id in @classes_of(student, date) {
    @classes.row(id) is some(class) and result.has(class.period)
  }

  Map.of(@classes_of(student, date), id => {
    class = @classes.get(id) else panic("classes are never removed")
    (class.period, id)
  })
}

pub fn State.students_in(self, class: Str, date: Date) -> List<Text> {
  var ever_in_class = @schedules.all_with_key(it => it.class, class).keys().map(key => key.0)
  ever_in_class.dedup()
  ever_in_class.filter(student => @classes_of(student, date).has(class))
}

pub fn State.policy_on(self, date: Date) -> Policy? {
  for row in @policies.all().through(date).reversed() { return row.value() }

  none
}

pub fn State.every_day_has_policy(self) -> Bool {
  @days.all().limit(1).keys().all(first => @policy_on(first) is not none)
}

// Returns the number of the student's alert that now holds this one, after any number of merges.
pub fn State.holder_of(self, student: Str, alert: Alert) -> Int {
  for row in @alerts.all().under(student) {
    if row.value().alert.holds(alert) { return row.key().1 }
  }

  panic("an alert is only merged into one that has its days")
}

// Whether the follow-up was made on this alert of the student's, or on one that it has taken over.
pub fn State.is_under(self, student: Str, follow_up: FollowUp, alert: Alert) -> Bool {
  made_on = @alerts.get((student, follow_up.alert)) else panic("alerts are never removed")
  alert.holds(made_on.alert)
}

pub State is saved_state.Stored {
  // A token may be revoked while a request that used it is still running.
  fn check_caller(self, user: saved_state.AppUser, _now: Moment) {
    hash = user.key_hash else return
    if @people.get(user.id)?.token_hash != some(hash) { fail error.new(401, code: "token_revoked") }
  }

  fn add_to_change(before: State, edit after: State, edit tx: Tx) {
    recalculation.run(before, edit after, tx.now)
  }

  // This runs after every change, whichever route made it. If a rule is broken, nothing is saved.
  fn rules(before: State, after: State, edit tx: Tx) {
    // A new table won't compile until it's listed here.
    State {
      people,
      students,
      classes,
      days,
      policies,
      schedules,
      period_marks,
      excuses,
      tallies: _,
      alerts,
      follow_ups,
      review_dates,
      merge_consents,
      class_marks,
    } = after

    is_office = tx.role >= office_role

    office_keeps_records = people.all_changes(before.people, (_, _, _) => is_office)
      and students.all_changes(before.students, (_, _, _) => is_office)
      and classes.all_changes(before.classes, (_, _, _) => is_office)
      and days.all_changes(before.days, (_, _, _) => is_office)
      and policies.all_changes(before.policies, (_, _, _) => is_office)
      and schedules.all_changes(before.schedules, (_, _, _) => is_office)
    kept_office_keeps_records =
      tx.keeps_rule("only the office changes the school's records", office_keeps_records)
    proved require kept_office_keeps_records

    // The upgrade has no caller, and may only carry over a mark that a teacher made.
    by_own_teacher = period_marks.all_changes(
      before.period_marks,
      ((student, date, period), _, now) => {
        if tx.user_id == ""
            and now is not none
            and now == upgrade.mark_to_keep(before, student, date, period) {
          return true
        }

        before.teaches_student(tx.user_id, student, date, period)
      },
    )

    kept_by_own_teacher = tx.keeps_rule(
      "only a student's teacher for a date and period changes its mark",
      by_own_teacher,
    )
    proved require kept_by_own_teacher

    only_carried_over = class_marks.all_changes(
      before.class_marks,
      ((student, date, class), _, now) => {
        now is none and period_marks.has((student, date, before.period_of(class)))
      },
    )
    tx.guard_rule(
      "an old mark is only removed, and only once its period has a mark",
      only_carried_over,
    )

    sent_by_guardian = excuses.all_changes(before.excuses, (_, was, now) => match (was, now) {
      (none, some(new)) =>
        new.letter.by == tx.user_id and before.is_guardian(tx.user_id, new.letter.student)
      else => was?.letter == now?.letter
    })

    kept_sent_by_guardian =
      tx.keeps_rule("an excuse stays as the child's own guardian sent it", sent_by_guardian)
    proved require kept_sent_by_guardian

    extended_by_sender = excuses.all_changes(before.excuses, (_, was, now) => match (was, now) {
      (some(earlier), some(later)) if later.through() > earlier.through() => not is_office
        and earlier.letter.by == tx.user_id
        and before.is_guardian(tx.user_id, earlier.letter.student)
        and later.extension?.denied_through is none
      // The next rule covers a last date that moves back.
      (some(earlier), some(later)) if later.through() < earlier.through() => true
      else => was?.extension == now?.extension
    })

    kept_extended_by_sender = tx.keeps_rule(
      "only its sender extends an excuse, to a later date, while the child is theirs",
      extended_by_sender,
    )
    proved require kept_extended_by_sender

    office_denies_extension = excuses.all_changes(
      before.excuses,
      (_, was, now) => match (was, now) {
        (some(earlier), some(later)) if later.through() < earlier.through() => is_office
          and later.decision == earlier.decision
          and earlier.approved_through() == some(later.through())
          and later.extension?.denied_through == some(earlier.through())
          and later.extension?.at == earlier.extension?.at
        else => true
      },
    )

    kept_office_denies_extension = tx.keeps_rule(
      "only the office denies an extension, which takes off just the days that weren't approved",
      office_denies_extension,
    )
    proved require kept_office_denies_extension

    // The harm: a guardian is told that their request is saved, and the office never finds it.
    reaches_office = excuses.all_changes(
      before.excuses,
      (_, _, now) => is_office or now?.status() is some(:pending),
    )
    tx.guard_rule("whatever a guardian sends or extends waits for the office", reaches_office)

    office_decides = excuses.all_changes(
      before.excuses,
      (_, was, now) => is_office or was?.decision == now?.decision,
    )
    kept_office_decides = tx.keeps_rule("only the office decides on an excuse", office_decides)
    proved require kept_office_decides

    // The harm: an extension excuses a day that the office never saw, or undoes its approval.
    approved_as_asked = excuses.all_changes(before.excuses, (_, was, now) => {
      last = now?.approved_through()
      last == was?.approved_through() or (is_office and (last is none or last == was?.through()))
    })

    kept_approved_as_asked = tx.keeps_rule(
      "only the office changes which dates count, and it approves just those that were asked for",
      approved_as_asked,
    )
    proved require kept_approved_as_asked

    one_alert_for_a_run = alerts.all_changes(
      before.alerts,
      ((student, _), was, now) => match (was, now) {
        (_, none) => false
        (some(earlier), some(later)) => later.alert.span.covers(earlier.alert.span)
        (none, some(new)) => not before.alerts.all()
          .under(student)
          .values()
          .any(earlier => earlier.alert.span.overlaps(new.alert.span))
      },
    )
    tx.guard_rule("an alert keeps its days, and no new alert has any of them", one_alert_for_a_run)

    // A request may break this rule. It fails, since `guard_rule` can't give an error its own code.
    merges_only_if_told = policies.all_changes(before.policies, (_, _, _) => false)
      or merge_consents.get(tx.user_id) != before.merge_consents.get(tx.user_id)
      or alerts.all_changes(before.alerts, (_, _, now) => now?.alert.status is not some(:merged))
    if not merges_only_if_told {
      fail error.conflict(
        "that would merge alerts for good, so send it with ?merge=true if you mean it",
        code: "would_merge_alerts",
      )
    }

    office_follows_up = follow_ups.all_changes(
      before.follow_ups,
      ((student, _), was, now) => match (was, now) {
        (none, some(new)) =>
          is_office and new.by == tx.user_id and before.alerts.has((student, new.alert))
        else => was == now
      },
    )

    kept_office_follows_up =
      tx.keeps_rule("a follow-up stays as the office saved it, on an alert", office_follows_up)
    proved require kept_office_follows_up

    no_review_lost = review_dates.all_changes(before.review_dates, ((student, number), was, _) => {
      if follow_ups.count_under(student) > before.follow_ups.count_under(student) { return true }

      due = was else return true
      alerts.get((student, number)) is some(saved)
        and review_dates.get((student, after.holder_of(student, saved.alert))) is some(kept)
        and kept <= due
    })

    tx.guard_rule("only a follow-up puts off or clears a review date", no_review_lost)

    // A request may break this rule. It has a message, so that gets 409 and not 500.
    tx.guard_rule(
      "a guardian has at most 200 excuses waiting",
      excuses.count_by(it => it.pending_from, tx.user_id) <= 200,
      message: "You have too many excuses waiting for the office.",
    )

    // Recalculation counts on this, and doesn't look at changes to classes.
    keeps_period = classes.all_changes(
      before.classes,
      (_, was, now) => was is none or was?.period == now?.period,
    )
    tx.guard_rule("a class stays, in the period that it began in", keeps_period)

    tx.guard_rule("every school day has a policy", after.every_day_has_policy())

    tx.guard_rule(
      "the open alerts match the marks and excuses",
      audit.alerts_match_marks(before, after),
    )
  }
}
