// The stored data, and the rules that every change to it follows. Rows are kept in memory, and each
// change is synced to a log on disk before its response is sent.
part state/records, state/marks, state/alerts, state/follow_ups

import error
import json { Json }
import time { Date }
import server/saved_state { Tx }
import server/store
import ./audit
import ./excuse_index { Excuses }
import ./history { Alert }
import ./recalculation
import ./rollup { Mark, Minutes, Tally, Thresholds }
import ./upgrade

// The role that office staff sign in with. Teachers and guardians have 0.
pub const office_role = 1

pub type State {
  pub people: store.Table<Text, Person, store.InMemory, PersonIndexes> = store.Table(),
  pub students: store.Table<Text, Student, store.InMemory, StudentIndexes> = store.Table(),
  pub classes: store.Table<Text, Class, store.InMemory, ClassIndexes> = store.Table(),
  pub days: store.Table<Date, SchoolDay> = store.Table(),

  // Each holds from its date until the next one's.
  pub policies: store.Table<Date, Policy> = store.Table(),

  // By student. Each holds from its date until their next one's.
  pub schedules: store.Table<(Text, Date), Schedule, store.InMemory, ScheduleIndexes> =
    store.Table(),

  // By student, date and period, so a mark follows a student to any other class in its period.
  pub period_marks: store.Table<(Text, Date, Text), Marking> = store.Table(),
  pub excuses: Excuses = store.Table(),

  // Only recalculation.stet edits these two. A student has a tally for each day with any unexcused
  // minutes, and their alerts are numbered from 1.
  pub tallies: store.Table<(Text, Date), Tally> = store.Table(),
  pub alerts: store.Table<(Text, Int), SavedAlert, store.InMemory, AlertIndexes> = store.Table(),

  // By student, and numbered from 1 in the order saved, so a merge has nothing to move or reorder.
  pub follow_ups: store.Table<(Text, Int), FollowUp, store.InMemory, FollowUpIndexes> =
    store.Table(),

  // By alert. A follow-up sets or clears its date, and a merge hands it to the alert that's kept.
  pub review_dates: store.Table<(Text, Int), Date> = store.Table(),

  // By member of staff, how often they've said that a change of policy may merge alerts. This is
  // only to tell the rules, which can't see a request.
  pub merge_consents: store.Table<Text, Int, store.Unsaved> = store.Table(),

  // An earlier release's marks, by student, date and class. upgrade.stet empties this at the start.
  pub class_marks: store.Table<(Text, Date, Text), Marking> = store.Table(),
}

pub State is store.Tables { class_marks as "marks" }

pub const database = saved_state.Database<State>.new()

pub State is saved_state.Stored {
  // A token may be revoked while a request that used it is still running.
  fn check_caller(self, user: saved_state.AppUser, _now: Moment) {
    hash = user.key_hash else return
    if @people.get(user.id)?.token_hash != some(hash) { fail error.new(401, code: "token_revoked") }
  }

  fn add_to_change(before: State, edit after: State, edit tx: Tx) {
    recalculation.run(before, edit after, tx.now)
  }

  // This runs after every change, whichever route made it. If a rule is broken, nothing is saved.
  fn rules(before: State, after: State, edit tx: Tx) {
    // A new table won't compile until it's listed here.
    State {
      people,
      students,
      classes,
      days,
      policies,
      schedules,
      period_marks,
      excuses,
      tallies: _,
      alerts,
      follow_ups,
      review_dates,
      merge_consents,
      class_marks,
    } = after

    is_office = tx.role >= office_role

    office_keeps_records = people.all_changes(before.people, (_, _, _) => is_office)
      and students.all_changes(before.students, (_, _, _) => is_office)
      and classes.all_changes(before.classes, (_, _, _) => is_office)
      and days.all_changes(before.days, (_, _, _) => is_office)
      and policies.all_changes(before.policies, (_, _, _) => is_office)
      and schedules.all_changes(before.schedules, (_, _, _) => is_office)
    kept_office_keeps_records =
      tx.keeps_rule("only the office changes the school's records", office_keeps_records)
    proved require kept_office_keeps_records

    // The upgrade has no caller, and may only carry over a mark that a teacher made.
    by_own_teacher = period_marks.all_changes(
      before.period_marks,
      ((student, date, period), _, now) => {
        if tx.user_id == ""
            and now is not none
            and now == upgrade.mark_to_keep(before, student, date, period) {
          return true
        }

        before.teaches_student(tx.user_id, student, date, period)
      },
    )

    kept_by_own_teacher = tx.keeps_rule(
      "only a student's teacher for a date and period changes its mark",
      by_own_teacher,
    )
    proved require kept_by_own_teacher

    only_carried_over = class_marks.all_changes(
      before.class_marks,
      ((student, date, class), _, now) => {
        now is none and period_marks.has((student, date, before.period_of(class)))
      },
    )
    tx.guard_rule(
      "an old mark is only removed, and only once its period has a mark",
      only_carried_over,
    )

    sent_by_guardian = excuses.all_changes(before.excuses, (_, was, now) => match (was, now) {
      (none, some(new)) =>
        new.letter.by == tx.user_id and before.is_guardian(tx.user_id, new.letter.student)
      else => was?.letter == now?.letter
    })

    kept_sent_by_guardian =
      tx.keeps_rule("an excuse stays as the child's own guardian sent it", sent_by_guardian)
    proved require kept_sent_by_guardian

    extended_by_sender = excuses.all_changes(before.excuses, (_, was, now) => match (was, now) {
      (some(earlier), some(later)) if later.through() > earlier.through() => not is_office
        and earlier.letter.by == tx.user_id
        and before.is_guardian(tx.user_id, earlier.letter.student)
        and later.extension?.denied_through is none
      // The next rule covers a last date that moves back.
      (some(earlier), some(later)) if later.through() < earlier.through() => true
      else => was?.extension == now?.extension
    })

    kept_extended_by_sender = tx.keeps_rule(
      "only its sender extends an excuse, to a later date, while the child is theirs",
      extended_by_sender,
    )
    proved require kept_extended_by_sender

    office_denies_extension = excuses.all_changes(
      before.excuses,
      (_, was, now) => match (was, now) {
        (some(earlier), some(later)) if later.through() < earlier.through() => is_office
          and later.decision == earlier.decision
          and earlier.approved_through() == some(later.through())
          and later.extension?.denied_through == some(earlier.through())
          and later.extension?.at == earlier.extension?.at
        else => true
      },
    )

    kept_office_denies_extension = tx.keeps_rule(
      "only the office denies an extension, which takes off just the days that weren't approved",
      office_denies_extension,
    )
    proved require kept_office_denies_extension

    // The harm: a guardian is told that their request is saved, and the office never finds it.
    reaches_office = excuses.all_changes(
      before.excuses,
      (_, _, now) => is_office or now?.status() is some(:pending),
    )
    tx.guard_rule("whatever a guardian sends or extends waits for the office", reaches_office)

    office_decides = excuses.all_changes(
      before.excuses,
      (_, was, now) => is_office or was?.decision == now?.decision,
    )
    kept_office_decides = tx.keeps_rule("only the office decides on an excuse", office_decides)
    proved require kept_office_decides

    // The harm: an extension excuses a day that the office never saw, or undoes its approval.
    approved_as_asked = excuses.all_changes(before.excuses, (_, was, now) => {
      last = now?.approved_through()
      last == was?.approved_through() or (is_office and (last is none or last == was?.through()))
    })

    kept_approved_as_asked = tx.keeps_rule(
      "only the office changes which dates count, and it approves just those that were asked for",
      approved_as_asked,
    )
    proved require kept_approved_as_asked

    one_alert_for_a_run = alerts.all_changes(
      before.alerts,
      ((student, _), was, now) => match (was, now) {
        (_, none) => false
        (some(earlier), some(later)) => later.alert.span.covers(earlier.alert.span)
        (none, some(new)) => not before.alerts.all()
          .under(student)
          .values()
          .any(earlier => earlier.alert.span.overlaps(new.alert.span))
      },
    )
    tx.guard_rule("an alert keeps its days, and no new alert has any of them", one_alert_for_a_run)

    // A request may break this rule. It fails, since `guard_rule` can't give an error its own code.
    merges_only_if_told = policies.all_changes(before.policies, (_, _, _) => false)
      or merge_consents.get(tx.user_id) != before.merge_consents.get(tx.user_id)
      or alerts.all_changes(before.alerts, (_, _, now) => now?.alert.status is not some(:merged))
    if not merges_only_if_told {
      fail error.conflict(
        "that would merge alerts for good, so send it with ?merge=true if you mean it",
        code: "would_merge_alerts",
      )
    }

    office_follows_up = follow_ups.all_changes(
      before.follow_ups,
      ((student, _), was, now) => match (was, now) {
        (none, some(new)) =>
          is_office and new.by == tx.user_id and before.alerts.has((student, new.alert))
        else => was == now
      },
    )

    kept_office_follows_up =
      tx.keeps_rule("a follow-up stays as the office saved it, on an alert", office_follows_up)
    proved require kept_office_follows_up

    no_review_lost = review_dates.all_changes(before.review_dates, ((student, number), was, _) => {
      if follow_ups.count_under(student) > before.follow_ups.count_under(student) { return true }

      due = was else return true
      alerts.get((student, number)) is some(saved)
        and review_dates.get((student, after.holder_of(student, saved.alert))) is some(kept)
        and kept <= due
    })

    tx.guard_rule("only a follow-up puts off or clears a review date", no_review_lost)

    // A request may break this rule. It has a message, so that gets 409 and not 500.
    tx.guard_rule(
      "a guardian has at most 200 excuses waiting",
      excuses.count_by(it => it.pending_from, tx.user_id) <= 200,
      message: "You have too many excuses waiting for the office.",
    )

    // Recalculation counts on this, and doesn't look at changes to classes.
    keeps_period = classes.all_changes(
      before.classes,
      (_, was, now) => was is none or was?.period == now?.period,
    )
    tx.guard_rule("a class stays, in the period that it began in", keeps_period)

    tx.guard_rule("every school day has a policy", after.every_day_has_policy())

    tx.guard_rule(
      "the open alerts match the marks and excuses",
      audit.alerts_match_marks(before, after),
    )
  }
}
