// These test which changes set off a recalculation. The model in model/ tests its answers.
import ./excuse_life { Decision, Excuse }
import ./history { Alert }
import ./rollup { Tally }
import ./sample_state {
  alert, date, decided, denied_back_to, excuse_by, extended, odd_dates, recalculated, school,
  usual_day, usual_policy,
}
import ./state { Class, Marking, Schedule }

// An earlier release raised an alert for each week of such an absence. Excused days have no tally.
test "alerts that were saved apart in one stretch are joined by the student's next changed mark" {
  absent = Marking { mark: :absent, by: "tess", at: Moment.epoch() }
  var before = school(), approved = excuse_by("gil")
  approved.letter.through = date(9)
  approved.decision = Decision { is_approved: true, by: "office", at: Moment.epoch() }
  before.excuses.put("first", approved)
  for day in 2..=13 { before.days.put(date(day), usual_day) }
  for day in 2..=12 { before.period_marks.put(("sam", date(day), "1"), absent) }
  for day in 10..=12 {
    before.tallies.put(("sam", date(day)), Tally { scheduled: 50, missed: 50, unexcused: 50 })
  }

  for at, first in [2, 6, 10] {
    var saved = alert(first, first + 2, :open)
    if first < 10 { saved.alert.status = :withdrawn }
    before.alerts.put(("sam", at + 1), saved)
  }

  var after = copy before
  after.period_marks.put(("sam", date(13), "1"), Marking { ..absent, mark: :late(5) })
  run(before, edit after, Moment.epoch())
  expect after.alerts.all().values().map(saved => saved.alert) == [
    Alert { ..alert(2, 4).alert, status: :merged },
    Alert { ..alert(6, 8).alert, status: :merged },
    alert(2, 12, :open).alert,
  ]
}

// Other writes wait for a recalculation. `school()` lacks its mark's tally, so one would show.
test "an excuse sets off a recalculation only if it's approved, or was" {
  var waiting = excuse_by("gil")
  waiting.letter.periods = ["2"]  // This leaves the mark unexcused.
  versions: List<Excuse> = [waiting, decided(waiting, false), decided(waiting, true)]
  (was, now) = (versions.get(each(-1..3)), each(versions))
  if was == some(now) { return }

  var before = school()
  if was is some(excuse) { before.excuses.put("other", excuse) }
  after = recalculated(before, state => state.excuses.put("other", now))
  expect after.tallies.has(("sam", date(2)))
    == (was?.status() is some(:approved) or now.status() is :approved)
}

test "an extension adds no work until it's approved" {
  var waiting = excuse_by("gil")
  waiting.letter.periods = ["2"]
  excuse = each(waiting, decided(waiting, false), decided(waiting, true))
  var before = school()
  before.excuses.put("first", excuse)
  after = recalculated(before, state => state.excuses.put("first", extended(excuse, 9)))
  expect not after.tallies.has(("sam", date(2)))

  // This is what's read to add up the 3rd.
  third = date(3).day_number()
  expect after.excuses.all_by(it => it.brief).under("sam").from(("sam", third)).count() == 0
  expect after.excuses.all_by(it => it.long).under("sam").from(("sam", third)).count() == 0
}

// Any recalculation might join alerts that an earlier release saved apart.
test "denying an extension sets off no recalculation" {
  var approved = decided(excuse_by("gil"), true)
  approved.letter.periods = ["2"]
  waiting = extended(approved, 9)
  var before = school()
  before.excuses.put("first", waiting)
  after = recalculated(before, state => state.excuses.put("first", denied_back_to(waiting, 2)))
  expect not after.tallies.has(("sam", date(2)))
}

test "an approval reaches just its own days in any year" {
  dates = odd_dates()
  before = recalculated(State {}, state => {
    state.classes.put("art", Class { name: "Art", period: "1", teacher: "tess" })
    state.policies.put(dates[0], usual_policy)
    state.schedules.put(("sam", dates[0]), Schedule { classes: ["art"] })
    for day in dates {
      state.days.put(day, usual_day)
      state.period_marks.put(("sam", day, "1"), Marking {
        mark: :late(5),
        by: "tess",
        at: Moment.epoch(),
      })
    }
  })

  first = each(0..dates.size)
  last = each(first..dates.size)
  var excuse = decided(excuse_by("gil"), true)
  excuse.letter = Letter { ..excuse.letter, from: dates[first], through: dates[last] }
  after = recalculated(before, state => state.excuses.put("first", excuse))
  expect after.tallies.all().keys().map(key => key.1) == dates[..first] + dates[last + 1..]
}
