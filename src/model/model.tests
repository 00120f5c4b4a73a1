// A model of the whole service, which works everything out afresh from the words of SPEC.md and
// README.md. It tries every window, sends no requests, and must share no code with the server.
import json { Json }
import ../school { feb }

// `moved` is like `both`, but with another teacher's class in the long period.
pub type Classes = both | moved | short_only | neither

pub data ModelPolicy { absent_percent: Int, window: Int, too_many: Int }

pub const policies = [
  ModelPolicy { absent_percent: 50, window: 3, too_many: 2 },
  ModelPolicy { absent_percent: 25, window: 2, too_many: 1 },
  ModelPolicy { absent_percent: 75, window: 5, too_many: 3 },
  ModelPolicy { absent_percent: 100, window: 4, too_many: 2 },
]

pub data ModelExcuse {
  id: Text,
  from: Int,
  through: Int,
  is_long_only: Bool,
  last_dates: List<Int>,  // each one that the office could have read, oldest first
  status: Text = "pending",
  approved_days: List<Int> = [],
  denied_through: Int? = none,
}

// Returns the status that an approval which names this date should get.
pub fn ModelExcuse.approve(edit self, named: Int) -> Int {
  if named != @through { return 409 }

  @status = "approved"
  @approved_days = List.filled_by(named - @from + 1, i => @from + i)
  200
}

pub fn ModelExcuse.deny(edit self) {
  @status = "denied"
  @approved_days = []
}

// Returns the `outcome` that the request should have.
pub fn ModelExcuse.extend(edit self, day: Int) -> Text {
  if @status == "denied" { return "409 excuse_denied" }
  if day <= @through { return "409 not_later" }

  @status = "pending"
  @through = day
  @last_dates.push(day)
  @denied_through = none
  "200"
}

// Returns the status that the request should get. The approved days are left alone.
pub fn ModelExcuse.deny_extension(edit self) -> Int {
  approved_through = @approved_days.last() else return 409
  if @status != "pending" { return 409 }

  @status = "approved"
  @denied_through = @through
  @through = approved_through
  200
}

pub data ModelFollowUp is Json {
  days: List<Text> = [],
  review_on: Text?,
  alert: Int,
  alert_status: Text,
}

// What the office has done about an alert. Each follow-up has its place in the order saved.
pub data Casework { follow_ups: List<(Int, ModelFollowUp)> = [], review_on: Text? = none }

// The maps go by the day of the month. The short class always has 30 minutes.
pub data Calendar {
  policy_from: Map<Int, ModelPolicy> = Map(),
  long_minutes: Map<Int, Int> = Map.of([1, 2, 3, 4, 5, 8, 9, 10, 11, 12], day => (day, 90)),
}

// One child. Each has their own copy of the calendar, and knows nothing of their classmate.
pub data Model {
  calendar: Calendar = Calendar {},
  classes_from: Map<Int, Classes> = Map.of_pairs([(1, Classes.both)]),
  missed_long: Set<Int> = Set(),
  minutes_late_short: Map<Int, Int> = Map(),
  excuses: List<ModelExcuse> = [],
  alert_dates: List<(Int, Int)> = [],
  alerts_raised: Int = 0,
  named_days: Set<Text> = Set(),
  follow_ups_saved: Int = 0,
  casework: Map<Int, Casework> = Map(),  // by the alert's number
}

fn latest(starts: [Int], day: Int) -> Int? { starts.filter(from => from <= day).max() }

fn Calendar.policy(self, day: Int) -> ModelPolicy? {
  @policy_from.get(try latest(@policy_from.keys(), day))
}

// Returns whether it was a school day.
pub fn Calendar.close(edit self, day: Int) -> Bool { @long_minutes.swap_remove(day) is not none }

// Returns the status that the request should get.
pub fn Calendar.open(edit self, day: Int, long_minutes: Int) -> Int {
  if @policy(day) is none { return 409 }

  @long_minutes[day] = long_minutes
  200
}

// Takes on the changed policies if the server should have, and returns the `outcome` that's due.
pub fn Calendar.adopt(
  edit self,
  changed: Calendar,
  models: [Model],
  may_merge: Bool,
  ok: Int,
) -> Text {
  if changed.long_minutes.keys().any(day => changed.policy(day) is none) { return "409 no_policy" }
  if not may_merge and models.any(model => model.would_merge(changed)) {
    return "409 would_merge_alerts"
  }

  self = changed
  "{ok}"
}

pub fn Model.classes(self, day: Int) -> Classes {
  if not @calendar.long_minutes.has(day) { return :neither }

  from = latest(@classes_from.keys(), day) else return :neither
  @classes_from.get(from) else panic("that's a key")
}

pub fn Model.takes_long(self, day: Int) -> Bool { @classes(day) is :both | :moved }
pub fn Model.has_class(self, day: Int) -> Bool { @classes(day) is not :neither }

pub fn Model.mark_long(edit self, day: Int, is_absent: Bool) {
  if not @takes_long(day) { return }

  if is_absent { @missed_long.add(day) } else { @missed_long.retain(other => other != day) }
}

fn Model.days_with_class(self) -> List<Int> {
  @calendar.long_minutes.keys().sorted().filter(day => @has_class(day))
}

fn Model.minutes(self, day: Int, skips_excused: Bool) -> (Int, Int) {
  excuses = @excuses.filter(each => skips_excused and each.approved_days.has(day))
  long = if @takes_long(day) { @calendar.long_minutes.get(day) else 0 } else { 0 }
  var missed = 0
  if @missed_long.has(day) and excuses.is_empty() { missed += long }
  if excuses.all(each => each.is_long_only) { missed += @minutes_late_short.get(day) else 0 }
  (missed, 30 + long)
}

fn Model.status(self, day: Int, skips_excused: Bool) -> Text {
  (missed, scheduled) = @minutes(day, skips_excused)
  percent = missed * 100 / scheduled
  rule = @calendar.policy(day) else panic("every school day has a policy")
  if percent >= rule.absent_percent { return "absent" }
  if percent >= 25 { "half_day" } else if missed >= 10 { "tardy" } else { "present" }
}

pub fn Model.unexcused_days(self) -> List<Int> {
  @days_with_class().filter(day => @status(day, true) == "absent")
}

// The first and last unexcused day of each window that has too many, by the policy for that last
// day.
fn Model.full_windows(self) -> List<(Int, Int)> {
  days = @calendar.long_minutes.keys().sorted()
  unexcused_days = @unexcused_days()
  var full = List<(Int, Int)>()
  for rule in policies {
    for size in 1..=days.size {
      unexcused = days[..size].last_items(rule.window).filter(day => unexcused_days.has(day))
      last = unexcused.last() else continue
      if @calendar.policy(last) == some(rule) and unexcused.size >= rule.too_many {
        full.push((unexcused[0], last))
      }
    }
  }

  full
}

fn join_overlaps(spans: [(Int, Int)]) -> List<(Int, Int)> {
  var found = List<(Int, Int)>()
  for (first, last) in spans.sorted() {
    if edit found.last() is some(run) and first <= run.1 {
      run.1 = max(run.1, last)
    } else {
      found.push((first, last))
    }
  }

  found
}

fn Model.stretches(self) -> List<List<Int>> {
  var found: List<List<Int>> = [[]]
  for day in @days_with_class() {
    if @status(day, false) == "absent" { found[found.size - 1].push(day) } else { found.push([]) }
  }

  found
}

// Widens the span over each of the others that it shares a day or a stretch with. Returns none if
// there's no such other.
fn Model.widened(self, span: (Int, Int), others: [(Int, Int)]) -> (Int, Int)? {
  stretches = @stretches().filter(days => days.any(day => span.0 <= day <= span.1))
  linked = others.filter(((first, last)) => {
    (first <= span.1 and span.0 <= last)
      or stretches.any(days => days.any(day => first <= day <= last))
  })

  first = try linked.map(each => each.0).min()
  last = try linked.map(each => each.1).max()
  (min(first, span.0), max(last, span.1))
}

pub data ShownDay is Json {
  date: Text,
  status: Text,
  is_unexcused_day: Bool,
  scheduled_minutes: Int,
  missed_minutes: Int,
  unexcused_minutes: Int,
}

pub data ShownAlert is Json { status: Text, from: Text, through: Text, unexcused_days: List<Text> }

pub fn Model.shown_days(self) -> List<ShownDay> {
  @days_with_class().map(day => ShownDay {
    date: feb(day),
    status: @status(day, false),
    is_unexcused_day: @status(day, true) == "absent",
    scheduled_minutes: @minutes(day, false).1,
    missed_minutes: @minutes(day, false).0,
    unexcused_minutes: @minutes(day, true).0,
  })
}

pub data ShownExcuse is Json {
  id: Text,
  from: Text,
  through: Text,
  status: Text,
  denied_through: Text?,
}

pub fn Model.shown_excuses(self) -> List<ShownExcuse> {
  @excuses.map(each => ShownExcuse {
    id: each.id,
    from: feb(each.from),
    through: feb(each.through),
    status: each.status,
    denied_through: each.denied_through.map(feb),
  })
}

pub fn Model.revise_alerts(edit self) {
  full = @full_windows()
  runs = join_overlaps(full.filter_map(window => @widened(window, full)))
  var dates = copy @alert_dates
  for run in runs {
    with_its_alerts = @widened(run, @alert_dates)
    if with_its_alerts is none { @alerts_raised += 1 }
    dates.push(with_its_alerts else run)
  }

  @alert_dates = join_overlaps(dates)
}

// Whether two of the child's alerts would become one under that calendar.
fn Model.would_merge(self, calendar: Calendar) -> Bool {
  var trial = Model { ..self, calendar }
  trial.revise_alerts()
  trial.alert_dates.any(((first, last)) => @alert_dates.count(each => first <= each.0 <= last) > 1)
}

// Leaves out the merged alerts, and returns the rest in order of their dates.
pub fn Model.shown_alerts(self) -> List<ShownAlert> {
  full = @full_windows()
  @alert_dates.map(((first, last)) => {
    status = if full.any(window => first <= window.0 <= last) { "open" } else { "withdrawn" }
    unexcused_days = @unexcused_days().filter(day => first <= day <= last).map(feb)
    ShownAlert { status, from: feb(first), through: feb(last), unexcused_days }
  })
}

// The fields before `merged_into` are taken as they're shown, since `shown_alerts` covers them.
pub data FollowedAlert is Json {
  number: Int,
  status: Text,
  from: Text,
  through: Text,
  unexcused_days: List<Text>,
  merged_into: Int?,
  new_days: List<Text>,
  review_on: Text?,
  attention: List<Text>,
}

// Unlike the server, this moves the follow-ups themselves.
pub fn Model.merge(edit self, merged: Int, kept: Int) {
  given = @casework.swap_remove(merged) else return
  edit own = @casework.get_or_insert(kept, Casework {})
  own.follow_ups = (own.follow_ups + given.follow_ups).sorted_by(each => each.0)
  own.review_on = [own.review_on, given.review_on].filter_map(date => date).min()
}

pub fn Model.follow_ups(self, number: Int) -> List<ModelFollowUp> {
  casework = @casework.get(number) else Casework {}
  casework.follow_ups.map(each => each.1)
}

// Returns the alert with the new days, review date and reasons that it should show.
pub fn Model.followed(self, alert: FollowedAlert) -> FollowedAlert {
  review_on = @casework.get(alert.number)?.review_on
  new_days = alert.unexcused_days.filter(day => not @named_days.has(day))
  var attention = List<Text>()
  if alert.status == "open" and not new_days.is_empty() { attention.push("new_days") }
  if @follow_ups(alert.number).last() is some(last) and last.alert_status != alert.status {
    attention.push("status_changed")
  }

  if review_on is some(date) and date <= "2027-03-01" { attention.push("review_due") }
  FollowedAlert { ..alert, new_days, review_on, attention }
}

// Returns the `outcome` that the request should have.
pub fn Model.follow_up(
  edit self,
  alert: FollowedAlert,
  days: List<Text>,
  review_on: Text?,
) -> Text {
  if alert.status == "merged" { return "409 alert_merged" }
  if not days.all(day => alert.unexcused_days.has(day)) { return "409 not_unexcused_day" }

  @named_days.extend(days)
  @follow_ups_saved += 1
  edit casework = @casework.get_or_insert(alert.number, Casework {})
  saved = ModelFollowUp { days, review_on, alert: alert.number, alert_status: alert.status }
  casework.follow_ups.push((@follow_ups_saved, saved))
  casework.review_on = review_on
  "201"
}
