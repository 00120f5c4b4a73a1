// Runs generated edits on the real server, and on a model that works everything out afresh from the
// words of SPEC.md and README.md. The model tries every window, and shares no code with the server.
import json { Json }
import random
import server/scenarios { kill, Reply, start }
import ./school {
  add_class, add_person, approve_excuse, deny_excuse, deny_extension, enroll, extend, feb, office,
  open_school, outcome, policy, School, usual_day, with_server,
}

with scenarios

type Day = Int where 1 <= it <= 12
type Lateness = Int where 1 <= it <= 30
type Pick = Int where 0 <= it <= 3

// `moved` is like `both`, but with another teacher's class in the long period.
type Classes = both | moved | short_only | neither

type Child = sam | zoe

type ChildAction =
  | miss(Day)
  | miss_short(Day)
  | come_late(Day, Lateness)
  | attend(Day)
  | excuse(Day, Pick, is_long_only: Bool)
  | extend(Pick, Day)
  | decide(Pick, is_approved: Bool)
  | approve_as_read(Pick, extensions_read: Pick)
  | deny_extension(Pick)
  | schedule(Day, Classes)
  | remove_schedule(Pick)
  | follow_up(Pick, days_from: Day, day_count: Pick, review: Pick)

type CalendarAction =
  | close(Day)
  | open(Day, is_short: Bool)
  | set_policy(Day, Pick, may_merge: Bool)
  | remove_policy(Pick, may_merge: Bool)

type Action = child(Child, ChildAction) | calendar(CalendarAction) | crash

type Actions = List<Action> where it.size <= 24

data ModelPolicy { absent_percent: Int, window: Int, too_many: Int }

const policies = [
  ModelPolicy { absent_percent: 50, window: 3, too_many: 2 },
  ModelPolicy { absent_percent: 25, window: 2, too_many: 1 },
  ModelPolicy { absent_percent: 75, window: 5, too_many: 3 },
  ModelPolicy { absent_percent: 100, window: 4, too_many: 2 },
]

data ModelExcuse {
  id: Text,
  from: Int,
  through: Int,
  is_long_only: Bool,
  last_dates: List<Int>,  // each one that the office could have read, oldest first
  status: Text = "pending",
  approved_days: List<Int> = [],
  denied_through: Int? = none,
}

// Returns the status that an approval which names this date should get.
fn ModelExcuse.approve(edit self, named: Int) -> Int {
  if named != @through { return 409 }

  @status = "approved"
  @approved_days = List.filled_by(named - @from + 1, i => @from + i)
  200
}

// Returns the `outcome` that the request should have.
fn ModelExcuse.extend(edit self, day: Int) -> Text {
  if @status == "denied" { return "409 excuse_denied" }
  if day <= @through { return "409 not_later" }

  @status = "pending"
  @through = day
  @last_dates.push(day)
  @denied_through = none
  "200"
}

// Returns the status that the request should get. The approved days are left alone.
fn ModelExcuse.deny_extension(edit self) -> Int {
  approved_through = @approved_days.last() else return 409
  if @status != "pending" { return 409 }

  @status = "approved"
  @denied_through = @through
  @through = approved_through
  200
}

// A scene runs on March 1.
const review_choices: List<Text?> = [none, "2027-02-28", "2027-03-01", "2027-03-02"]

data ModelFollowUp is Json {
  days: List<Text> = [],
  review_on: Text?,
  alert: Int,
  alert_status: Text,
}

// What the office has done about an alert. Each follow-up has its place in the order saved.
data Casework { follow_ups: List<(Int, ModelFollowUp)> = [], review_on: Text? = none }

// The maps go by the day of the month. The short class always has 30 minutes.
data Calendar {
  policy_from: Map<Int, ModelPolicy> = Map(),
  long_minutes: Map<Int, Int> = Map.of([1, 2, 3, 4, 5, 8, 9, 10, 11, 12], day => (day, 90)),
}

// One child. Each has their own copy of the calendar, and knows nothing of their classmate.
data Model {
  calendar: Calendar = Calendar {},
  classes_from: Map<Int, Classes> = Map.of_pairs([(1, Classes.both)]),
  missed_long: Set<Int> = Set(),
  minutes_late_short: Map<Int, Int> = Map(),
  excuses: List<ModelExcuse> = [],
  alert_dates: List<(Int, Int)> = [],
  alerts_raised: Int = 0,
  named_days: Set<Text> = Set(),
  follow_ups_saved: Int = 0,
  casework: Map<Int, Casework> = Map(),  // by the alert's number
}

fn latest(starts: [Int], day: Int) -> Int? { starts.filter(from => from <= day).max() }

fn Calendar.policy(self, day: Int) -> ModelPolicy? {
  @policy_from.get(try latest(@policy_from.keys(), day))
}

fn Model.classes(self, day: Int) -> Classes {
  if not @calendar.long_minutes.has(day) { return :neither }

  from = latest(@classes_from.keys(), day) else return :neither
  @classes_from.get(from) else panic("that's a key")
}

fn Model.takes_long(self, day: Int) -> Bool { @classes(day) is :both | :moved }
fn Model.has_class(self, day: Int) -> Bool { @classes(day) is not :neither }

fn Model.days_with_class(self) -> List<Int> {
  @calendar.long_minutes.keys().sorted().filter(day => @has_class(day))
}

fn Model.minutes(self, day: Int, skips_excused: Bool) -> (Int, Int) {
  excuses = @excuses.filter(each => skips_excused and each.approved_days.has(day))
  long = if @takes_long(day) { @calendar.long_minutes.get(day) else 0 } else { 0 }
  var missed = 0
  if @missed_long.has(day) and excuses.is_empty() { missed += long }
  if excuses.all(each => each.is_long_only) { missed += @minutes_late_short.get(day) else 0 }
  (missed, 30 + long)
}

fn Model.status(self, day: Int, skips_excused: Bool) -> Text {
  (missed, scheduled) = @minutes(day, skips_excused)
  percent = missed * 100 / scheduled
  rule = @calendar.policy(day) else panic("every school day has a policy")
  if percent >= rule.absent_percent { return "absent" }
  if percent >= 25 { "half_day" } else if missed >= 10 { "tardy" } else { "present" }
}

fn Model.unexcused_days(self) -> List<Int> {
  @days_with_class().filter(day => @status(day, true) == "absent")
}

// The first and last unexcused day of each window that has too many, by the policy for that last
// day.
fn Model.full_windows(self) -> List<(Int, Int)> {
  days = @calendar.long_minutes.keys().sorted()
  unexcused_days = @unexcused_days()
  var full = List<(Int, Int)>()
  for rule in policies {
    for size in 1..=days.size {
      unexcused = days[..size].last_items(rule.window).filter(day => unexcused_days.has(day))
      last = unexcused.last() else continue
      if @calendar.policy(last) == some(rule) and unexcused.size >= rule.too_many {
        full.push((unexcused[0], last))
      }
    }
  }

  full
}

fn join_overlaps(spans: [(Int, Int)]) -> List<(Int, Int)> {
  var found = List<(Int, Int)>()
  for (first, last) in spans.sorted() {
    if edit found.last() is some(run) and first <= run.1 {
      run.1 = max(run.1, last)
    } else {
      found.push((first, last))
    }
  }

  found
}

fn Model.stretches(self) -> List<List<Int>> {
  var found: List<List<Int>> = [[]]
  for day in @days_with_class() {
    if @status(day, false) == "absent" { found[found.size - 1].push(day) } else { found.push([]) }
  }

  found
}

// Widens the span over each of the others that it shares a day or a stretch with. Returns none if
// there's no such other.
fn Model.widened(self, span: (Int, Int), others: [(Int, Int)]) -> (Int, Int)? {
  stretches = @stretches().filter(days => days.any(day => span.0 <= day <= span.1))
  linked = others.filter(((first, last)) => {
    (first <= span.1 and span.0 <= last)
      or stretches.any(days => days.any(day => first <= day <= last))
  })

  first = try linked.map(each => each.0).min()
  last = try linked.map(each => each.1).max()
  (min(first, span.0), max(last, span.1))
}

data Listed<T> { items: List<T> }
Listed<T: Json> is Json

data ShownDay is Json {
  date: Text,
  status: Text,
  is_unexcused_day: Bool,
  scheduled_minutes: Int,
  missed_minutes: Int,
  unexcused_minutes: Int,
}

data ShownAlert is Json { status: Text, from: Text, through: Text, unexcused_days: List<Text> }

fn Model.check_attendance(self, school: School) {
  reply = school.guardian.client.get("/students/{school.student}/attendance")
  expect json.decode<Listed<ShownDay>>(reply.body).items == @days_with_class().map(day => ShownDay {
    date: feb(day),
    status: @status(day, false),
    is_unexcused_day: @status(day, true) == "absent",
    scheduled_minutes: @minutes(day, false).1,
    missed_minutes: @minutes(day, false).0,
    unexcused_minutes: @minutes(day, true).0,
  })
}

data ShownExcuse is Json {
  id: Text,
  from: Text,
  through: Text,
  status: Text,
  denied_through: Text?,
}

fn Model.check_excuses(self, school: School) {
  shown = json.decode<Listed<ShownExcuse>>(school.guardian.client.get("/excuses").body).items
  expect shown == @excuses.map(each => ShownExcuse {
    id: each.id,
    from: feb(each.from),
    through: feb(each.through),
    status: each.status,
    denied_through: each.denied_through.map(feb),
  })
}

fn Model.revise_alerts(edit self) {
  full = @full_windows()
  runs = join_overlaps(full.filter_map(window => @widened(window, full)))
  var dates = copy @alert_dates
  for run in runs {
    with_its_alerts = @widened(run, @alert_dates)
    if with_its_alerts is none { @alerts_raised += 1 }
    dates.push(with_its_alerts else run)
  }

  @alert_dates = join_overlaps(dates)
}

// Whether two of the child's alerts would become one under that calendar.
fn Model.would_merge(self, calendar: Calendar) -> Bool {
  var trial = Model { ..self, calendar }
  trial.revise_alerts()
  trial.alert_dates.any(((first, last)) => @alert_dates.count(each => first <= each.0 <= last) > 1)
}

fn Model.check_alerts(edit self, school: School) {
  @revise_alerts()
  full = @full_windows()
  expected = @alert_dates.map(((first, last)) => {
    status = if full.any(window => first <= window.0 <= last) { "open" } else { "withdrawn" }
    unexcused_days = @unexcused_days().filter(day => first <= day <= last).map(feb)
    ShownAlert { status, from: feb(first), through: feb(last), unexcused_days }
  })

  shown =
    json.decode<Listed<ShownAlert>>(office().get("/alerts?student={school.student}").body).items
  expect shown.size == @alerts_raised
  expect shown.filter(alert => alert.status != "merged").sorted_by(alert => alert.from) == expected
}

// The fields before `merged_into` are taken as they're shown, since `check_alerts` covers them.
data FollowedAlert is Json {
  number: Int,
  status: Text,
  from: Text,
  through: Text,
  unexcused_days: List<Text>,
  merged_into: Int?,
  new_days: List<Text>,
  review_on: Text?,
  attention: List<Text>,
}

fn followed_alerts(school: School, query: Str = "") -> List<FollowedAlert> {
  json.decode<Listed<FollowedAlert>>(
    office().get("/alerts?student={school.student}{query}").body
  ).items
}

// Unlike the server, this moves the follow-ups themselves.
fn Model.merge(edit self, merged: Int, kept: Int) {
  given = @casework.swap_remove(merged) else return
  edit own = @casework.get_or_insert(kept, Casework {})
  own.follow_ups = (own.follow_ups + given.follow_ups).sorted_by(each => each.0)
  own.review_on = [own.review_on, given.review_on].filter_map(date => date).min()
}

fn Model.check_follow_ups(edit self, school: School) {
  alerts = followed_alerts(school)
  for alert in alerts {
    holder = alerts.first_where(
      other => other.status != "merged" and other.from <= alert.from <= other.through
    ) else panic("no alert has its dates")
    expect alert.merged_into == if alert.status == "merged" { some(holder.number) } else { none }
    if alert.status == "merged" { @merge(alert.number, holder.number) }
  }

  for alert in alerts {
    casework = @casework.get(alert.number) else Casework {}
    follow_ups = casework.follow_ups.map(each => each.1)
    new_days = alert.unexcused_days.filter(day => not @named_days.has(day))
    var attention = List<Text>()
    if alert.status == "open" and not new_days.is_empty() { attention.push("new_days") }
    if follow_ups.last() is some(last) and last.alert_status != alert.status {
      attention.push("status_changed")
    }

    if casework.review_on is some(date) and date <= "2027-03-01" { attention.push("review_due") }
    expect alert == FollowedAlert { ..alert, new_days, review_on: casework.review_on, attention }

    reply = office().get("/alerts/{school.student}/{alert.number}/follow-ups")
    if alert.status == "merged" {
      expect reply.status() == 409
    } else {
      expect json.decode<Listed<ModelFollowUp>>(reply.body).items == follow_ups
    }
  }

  expect followed_alerts(school, "&needs_attention=true")
    == alerts.filter(alert => not alert.attention.is_empty())
}

fn Model.follow_up(edit self, school: School, pick: Pick, days: List<Text>, review_on: Text?) {
  alerts = followed_alerts(school)
  if alerts.is_empty() { return }

  alert = alerts[pick % alerts.size]
  var fields = json.object().put("note", "Called home").put("review_on", review_on)
  if not days.is_empty() { fields = fields.put("days", days.reversed()) }
  reply = office().post("/alerts/{school.student}/{alert.number}/follow-ups", fields.finish())
  if alert.status == "merged" {
    expect outcome(reply) == "409 alert_merged"
  } else if not days.all(day => alert.unexcused_days.has(day)) {
    expect outcome(reply) == "409 not_unexcused_day"
  } else {
    expect reply.status() == 201
    @named_days.extend(days)
    @follow_ups_saved += 1
    edit casework = @casework.get_or_insert(alert.number, Casework {})
    saved = ModelFollowUp { days, review_on, alert: alert.number, alert_status: alert.status }
    casework.follow_ups.push((@follow_ups_saved, saved))
    casework.review_on = review_on
  }

  expect followed_alerts(school).map(each => each.number) == alerts.map(each => each.number)
}

// Both teachers send the mark, and only the one who has the child that day may.
fn Model.mark_long(self, school: School, moved: School, day: Int, mark: Str) {
  expect school.mark(feb(day), mark).status() == if @classes(day) is :both { 204 } else { 409 }
  expect moved.mark(feb(day), mark).status() == if @classes(day) is :moved { 204 } else { 409 }
}

fn Model.act(edit self, school: School, moved: School, action: ChildAction) {
  match action {
    :miss(day) => {
      @mark_long(school, moved, day, "absent")
      if @takes_long(day) { @missed_long.add(day) }
    }
    :attend(day) => {
      @mark_long(school, moved, day, "present")
      if @takes_long(day) { @missed_long.retain(other => other != day) }
    }
    :miss_short(day) => if @has_class(day) {
      expect school.short().mark(feb(day), "absent").status() == 204
      @minutes_late_short[day] = 30
    }
    :come_late(day, minutes) => if @has_class(day) {
      expect school.short().mark(feb(day), "late", minutes).status() == 204
      @minutes_late_short[day] = minutes
    }
    :excuse(from, more, is_long_only) => if @takes_long(from) or not is_long_only {
      through = from + more
      id = school.send_excuse(feb(from), feb(through), if is_long_only { ["2"] } else { none })
      @excuses.push(ModelExcuse { id, from, through, is_long_only, last_dates: [through] })
    }
    :extend(pick, day) => if not @excuses.is_empty() {
      edit excuse = @excuses[pick % @excuses.size]
      expect outcome(extend(school.guardian.client, excuse.id, feb(day))) == excuse.extend(day)
    }
    :decide(pick, is_approved) => if not @excuses.is_empty() {
      edit excuse = @excuses[pick % @excuses.size]
      if is_approved {
        expect approve_excuse(office(), excuse.id, feb(excuse.through)).status()
          == excuse.approve(excuse.through)
      } else {
        excuse.status = "denied"
        excuse.approved_days = []
        expect deny_excuse(office(), excuse.id).status() == 200
      }
    }
    :approve_as_read(pick, extensions_read) => if not @excuses.is_empty() {
      edit excuse = @excuses[pick % @excuses.size]
      named = excuse.last_dates[extensions_read % excuse.last_dates.size]
      reply = if extensions_read == 0 {
        approve_excuse(office(), excuse.id)
      } else {
        approve_excuse(office(), excuse.id, feb(named))
      }

      expect reply.status() == excuse.approve(named)
    }
    :deny_extension(pick) => if not @excuses.is_empty() {
      edit excuse = @excuses[pick % @excuses.size]
      expect deny_extension(office(), excuse.id).status() == excuse.deny_extension()
    }
    :schedule(day, classes) => {
      @classes_from[day] = classes
      ids: List<Text> = match classes {
        :both => school.classes()
        :moved => [school.short().class, moved.class]
        :short_only => [school.short().class]
        :neither => []
      }

      expect enroll(school.student, feb(day), ids).status() == 200
    }
    :remove_schedule(pick) => if not @classes_from.is_empty() {
      from = @classes_from.keys()[pick % @classes_from.size]
      _ = @classes_from.swap_remove(from)
      expect office().delete("/students/{school.student}/schedules/{feb(from)}").status() == 204
    }
    :follow_up(pick, from, count, review) => {
      days = @unexcused_days().filter(day => day >= from).first_items(count).map(feb)
      @follow_up(school, pick, days, review_choices[review])
    }
  }
}

// Takes on the changed policies if the server should have, and returns the `outcome` that's due.
fn Calendar.adopt(edit self, changed: Calendar, models: [Model], may_merge: Bool, ok: Int) -> Text {
  if changed.long_minutes.keys().any(day => changed.policy(day) is none) { return "409 no_policy" }
  if not may_merge and models.any(model => model.would_merge(changed)) {
    return "409 would_merge_alerts"
  }

  self = changed
  "{ok}"
}

fn policy_path(from: Int, may_merge: Bool) -> Text {
  "/policies/{feb(from)}{if may_merge { "?merge=true" } else { "" }}"
}

fn Calendar.act(edit self, action: CalendarAction, models: [Model]) {
  match action {
    :close(day) => if @long_minutes.swap_remove(day) is not none {
      expect office().delete("/days/{feb(day)}").status() == 204
    }
    :open(day, is_short) => {
      minutes = if is_short { 20 } else { 90 }
      has_policy = @policy(day) is not none
      if has_policy { @long_minutes[day] = minutes }
      reply = office().put("/days/{feb(day)}", usual_day.replace("90", "{minutes}"))
      expect reply.status() == if has_policy { 200 } else { 409 }
    }
    :set_policy(from, pick, may_merge) => {
      rule = policies[pick]
      var changed = copy self
      changed.policy_from[from] = rule
      fields = policy(rule.absent_percent, rule.window, rule.too_many)
      expect outcome(office().put(policy_path(from, may_merge), fields))
        == @adopt(changed, models, may_merge, ok: 200)
    }
    :remove_policy(pick, may_merge) => if not @policy_from.is_empty() {
      from = @policy_from.keys()[pick % @policy_from.size]
      var changed = copy self
      _ = changed.policy_from.swap_remove(from)
      expect outcome(office().delete(policy_path(from, may_merge)))
        == @adopt(changed, models, may_merge, ok: 204)
    }
  }
}

// Takes each action on the server and in the model, and compares both children after every one.
fn compare(first_policy: Pick, actions: [Action]) {
  with_server(() => {
    school = open_school(last_day: 12)
    children = [school, school.classmate("Zoe")]
    uma = add_person("Uma", "teacher")
    other_long = add_class("Math B", "2", uma)
    moved = children.map(child => School { ..child, teacher: uma, class: other_long })
    var calendar = Calendar {}, models = [Model {}, Model {}]
    for action in [Action.calendar(:set_policy(1, first_policy, false))] + actions {
      match action {
        :child(child, step) => models[Int(child)].act(children[Int(child)], moved[Int(child)], step)
        :calendar(step) => calendar.act(step, models)
        :crash => {
          kill()
          start([])
        }
      }

      for at, edit model in models {
        model.calendar = calendar
        model.check_attendance(children[at])
        model.check_excuses(children[at])
        model.check_alerts(children[at])
        model.check_follow_ups(children[at])
      }
    }
  })
}

// The absences come first, since few generated actions would reach an alert by themselves.
test "the server agrees with a model of the spec" (is_absent: [Bool; 12], actions: Actions) {
  set_time_limit(5m)
  var absences = List<Action>()
  for day in 1..=12 {
    if is_absent[day - 1] {
      absences += Child.all.map(child => Action.child(child, :miss(day)))
    }
  }

  compare(0, absences + actions)
}

fn draw_child_action(edit rng: random.Rng) -> ChildAction {
  (day, pick, heads) = (1 + rng.below(12), rng.below(4), rng.below(2) == 0)
  full_time: Classes = if pick < 2 { :both } else { :moved }
  match rng.below(14) {
    0..=2 => :miss(day)
    3 => :miss_short(day)
    4 => :come_late(day, 1 + rng.below(30))
    5..=6 => :attend(day)
    7 => :excuse(day, pick, heads)
    8..=10 => :decide(pick, heads)
    11 => :schedule(day, if heads { full_time } else if pick < 2 { :short_only } else { :neither })
    12 => :remove_schedule(pick)
    // Otherwise a student who lost their first schedule would seldom be marked again.
    else => :schedule(1, full_time)
  }
}

fn draw_action(edit rng: random.Rng) -> Action {
  (day, pick, heads) = (1 + rng.below(12), rng.below(4), rng.below(2) == 0)
  match rng.below(32) {
    0 => :calendar(:close(day))
    1..=2 => :calendar(:open(day, heads))
    3 => :calendar(:set_policy(1, pick, heads))
    4 => :calendar(:set_policy(day, pick, heads))
    5 => :calendar(:remove_policy(pick, heads))
    else => :child(if heads { :sam } else { :zoe }, draw_child_action(edit rng))
  }
}

// Generated lists are short, and seldom approve an excuse or move a day that an alert depends on.
test "the server agrees with the model through long runs of edits" {
  set_time_limit(5m)
  var rng = random.new(each(0..24))
  compare(0, List.filled_by(240, _ => draw_action(edit rng)))
}

// The runs above begin with no absences, and so seldom have a long stretch.
test "the server agrees with the model for children who are mostly away" {
  set_time_limit(5m)
  var rng = random.new(each(0..24)), steps = List<Action>()
  for child in Child.all {
    for pick in 0..4 {
      steps.push(:child(child, :excuse(1 + rng.below(12), rng.below(4), false)))
      steps.push(:child(child, :decide(pick, true)))
    }

    for day in 1..=12 {
      if rng.below(6) > 0 { steps.push(:child(child, :miss(day))) }
    }
  }

  steps += List.filled_by(120, _ => draw_action(edit rng))
  compare(rng.below(4), steps)
}

// Days are marked in any order under a short window, so alerts are raised apart and then merge.
test "the server agrees with the model while the office follows up" {
  set_time_limit(5m)
  var rng = random.new(each(0..24)), steps = List<Action>()
  for _ in 0..40 {
    child = Child.all[rng.below(2)]
    steps.push(:child(child, :miss(1 + rng.below(12))))
    steps.push(
      :child(child, :follow_up(rng.below(4), 1 + rng.below(12), rng.below(4), rng.below(4)))
    )
    steps.push(draw_action(edit rng))
  }

  compare(1, steps)
}

// The last dates creep forward, so that an excuse is extended both before and after its decisions.
test "the server agrees with the model while guardians extend their excuses" {
  set_time_limit(5m)
  var rng = random.new(each(0..12)), steps = List<Action>()
  for child in Child.all {
    for day in 1..=12 { steps.push(:child(child, :miss(day))) }
    for _ in 0..2 {
      steps.push(:child(child, :excuse(1 + rng.below(3), 0, rng.below(2) == 0)))
    }
  }

  for round in 0..30 {
    child = Child.all[rng.below(2)]
    steps.push(:child(child, :decide(rng.below(4), rng.below(4) > 0)))
    steps.push(:child(child, :extend(rng.below(4), 1 + round / 3 + rng.below(3))))
    if rng.below(3) == 0 { steps.push(:child(child, :deny_extension(rng.below(4)))) }
    if rng.below(2) == 0 {
      steps.push(:child(child, :approve_as_read(rng.below(4), rng.below(4))))
    }

    steps.push(draw_action(edit rng))
  }

  compare(rng.below(4), steps)
}

// Scattered absences under a short window raise alerts that a longer one joins. So can a lower
// threshold, which turns a missed short class between them into an absence.
test "the server agrees with the model while the office changes its policies" {
  set_time_limit(5m)
  var rng = random.new(each(0..24)), steps = List<Action>()
  for child in Child.all {
    for day in 1..=12 {
      match rng.below(4) {
        0..=1 => steps.push(:child(child, :miss(day)))
        2 => steps.push(:child(child, :miss_short(day)))
        else => {}
      }
    }
  }

  for _ in 0..24 {
    (pick, may_merge) = (rng.below(4), rng.below(8) == 0)
    steps.push(:calendar(match rng.below(3) {
      0 => :set_policy(1, pick, may_merge)
      1 => :set_policy(1 + rng.below(12), pick, may_merge)
      else => :remove_policy(pick, may_merge)
    }))
  }

  compare(rng.below(2), steps)
}
