// What the office keeps: people, students, classes, school days, policies and schedules.
part of state

// The server makes every id. This limit is for those that a client sends.
pub type Id = Text where it.size <= 64

pub type Name = Text where 1 <= it.size <= 200

pub type Role = teacher | guardian
pub Role is Json

// A teacher or a guardian. Without a token's hash, they can't sign in.
pub data Person { name: Name, role: Role, token_hash: Text? }

pub data PersonIndexes { token_hash: store.Index<Text> }

pub PersonIndexes is store.Indexes<Text, Person> {
  fn add_keys(edit self, _id: Text, person: Person) {
    if person.token_hash is some(hash) { @token_hash.add_unique(hash) }
  }
}

pub type Guardians = List<Id> where it.size <= 20

pub data Student { name: Name, guardians: Guardians }

pub data StudentIndexes { guardian: store.Index<Text> }

pub StudentIndexes is store.Indexes<Text, Student> {
  fn add_keys(edit self, _id: Text, student: Student) {
    for guardian in student.guardians { @guardian.add(guardian) }
  }
}

// What the school calls a period, such as "3" or "homeroom".
pub type PeriodName = Text where 1 <= it.size <= 40

// A class meets on each school day that has its period.
pub data Class { name: Name, period: PeriodName, teacher: Text }

pub data ClassIndexes { teacher: store.Index<Text> }

pub ClassIndexes is store.Indexes<Text, Class> {
  fn add_keys(edit self, _id: Text, class: Class) { @teacher.add(class.teacher) }
}

pub data Period { name: PeriodName, minutes: Minutes }
pub Period is Json

pub type Periods = List<Period>
  where 1 <= it.size <= 50, "has to have 1 to 50 periods",
    it.sum(period => Int(period.minutes)) <= 24 * 60, "has to fit in a day",
    it.all(period => it.count(other => other.name == period.name) == 1), "can't repeat a name"

pub data SchoolDay { periods: Periods }

pub fn SchoolDay.period(self, name: Str) -> Period? {
  @periods.first_where(period => period.name == name)
}

// So many unexcused days in any `window_days` school days in a row raise an alert. Windows of one
// day would share no absence, and so make a new run of each day.
pub data AlertRule { window_days: Int, unexcused_days: Int }
  where window_days >= 2, "window_days has to be at least 2",
    1 <= unexcused_days <= window_days, "unexcused_days has to be from 1 to window_days"

pub AlertRule is Json

pub data Policy { thresholds: Thresholds, alert: AlertRule }

pub type ClassIds = List<Id> where it.size <= 100

// A student who leaves the school gets a schedule with no classes.
pub data Schedule { classes: ClassIds }

pub data ScheduleIndexes { class: store.Index<Text> }

pub ScheduleIndexes is store.Indexes<(Text, Date), Schedule> {
  fn add_keys(edit self, _key: (Text, Date), schedule: Schedule) {
    for class in schedule.classes { @class.add(class) }
  }
}

pub fn State.is_guardian(self, user_id: Str, student: Str) -> Bool {
  // The rules share this test and the next with the routes, so each has a claim of its own.
  claim result
    == (@students.row(student) is some(child) and any id in child.guardians { id == user_id })

  @students.get(student) is some(child) and child.guardians.any(id => id == user_id)
}

pub fn State.teaches(self, user_id: Str, class: Str) -> Bool {
  claim result == (@classes.row(class)?.teacher is some(teacher) and teacher == user_id)

  @classes.get(class) is some(found) and found.teacher == user_id
}

pub fn State.classes_of(self, student: Str, date: Date) -> List<Text> {
  for row in @schedules.all().under(student).through((student, date)).reversed() {
    return row.value().classes
  }

  []
}

pub fn State.period_name_of(self, class: Str) -> Text {
  @classes.get(class)?.period else panic("classes are never removed")
}

pub fn State.classes_by_period(self, student: Str, date: Date) -> Map<Text, Text> {
  claim every period, id in result {
    @classes_of(student, date).has(id)
      and @classes.row(id) is some(class)
      and class.period == period
  }

  claim every id in @classes_of(student, date) {
    @classes.row(id) is some(class) and result.has(class.period)
  }

  Map.of(@classes_of(student, date), id => {
    class = @classes.get(id) else panic("classes are never removed")
    (class.period, id)
  })
}

pub fn State.students_in(self, class: Str, date: Date) -> List<Text> {
  var ever_in_class = @schedules.all_with_key(it => it.class, class).keys().map(key => key.0)
  ever_in_class.dedup()
  ever_in_class.filter(student => @classes_of(student, date).has(class))
}

pub fn State.policy_on(self, date: Date) -> Policy? {
  for row in @policies.all().through(date).reversed() { return row.value() }

  none
}

pub fn State.every_day_has_policy(self) -> Bool {
  @days.all().limit(1).keys().all(first => @policy_on(first) is not none)
}

fn only_office_changes_records(before: State, after: State, tx: Tx) -> Bool {
  is_office = is_by_office(tx)
  after.people.all_changes(before.people, (_, _, _) => is_office)
    and after.students.all_changes(before.students, (_, _, _) => is_office)
    and after.classes.all_changes(before.classes, (_, _, _) => is_office)
    and after.days.all_changes(before.days, (_, _, _) => is_office)
    and after.policies.all_changes(before.policies, (_, _, _) => is_office)
    and after.schedules.all_changes(before.schedules, (_, _, _) => is_office)
}

fn record_rules(before: State, after: State, edit tx: Tx) {
  // Recalculation counts on this, and doesn't look at changes to classes.
  keeps_period = after.classes.all_changes(
    before.classes,
    (_, was, now) => was is none or was?.period == now?.period,
  )
  tx.guard_rule("a class stays, in the period that it began in", keeps_period)

  tx.guard_rule("every school day has a policy", after.every_day_has_policy())
}
