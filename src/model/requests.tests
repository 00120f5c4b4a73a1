// Sends each action to the real server, applies it to the model, and compares the two.
import json { Json }
import server/scenarios { kill, start }
import ../school {
  add_class, add_person, approve_excuse, deny_excuse, deny_extension, enroll, extend, feb, office,
  open_school, outcome, policy, School, usual_day, with_server,
}
import ./model {
  Calendar, Classes, FollowedAlert, Model, ModelExcuse, ModelFollowUp, policies, ShownAlert,
  ShownDay, ShownExcuse,
}

pub type Day = Int where 1 <= it <= 12
pub type Lateness = Int where 1 <= it <= 30
pub type Pick = Int where 0 <= it <= 3

pub type Child = sam | zoe

pub type ChildAction =
  | miss(Day)
  | miss_short(Day)
  | come_late(Day, Lateness)
  | attend(Day)
  | excuse(Day, Pick, is_long_only: Bool)
  | extend(Pick, Day)
  | decide(Pick, is_approved: Bool)
  | approve_as_read(Pick, extensions_read: Pick)
  | deny_extension(Pick)
  | schedule(Day, Classes)
  | remove_schedule(Pick)
  | follow_up(Pick, days_from: Day, day_count: Pick, review: Pick)

pub type CalendarAction =
  | close(Day)
  | open(Day, is_short: Bool)
  | set_policy(Day, Pick, may_merge: Bool)
  | remove_policy(Pick, may_merge: Bool)

pub type Action = child(Child, ChildAction) | calendar(CalendarAction) | crash

// A scene runs on March 1.
const review_choices: List<Text?> = [none, "2027-02-28", "2027-03-01", "2027-03-02"]

// Takes each action on the server and in the model, and compares both children after every one.
pub fn compare(first_policy: Pick, actions: [Action]) {
  with_server(() => {
    school = open_school(last_day: 12)
    children = [school, school.classmate("Zoe")]
    uma = add_person("Uma", "teacher")
    other_long = add_class("Math B", "2", uma)
    moved = children.map(child => School { ..child, teacher: uma, class: other_long })
    var calendar = Calendar {}, models = [Model {}, Model {}]
    for action in [Action.calendar(:set_policy(1, first_policy, false))] + actions {
      match action {
        :child(child, step) =>
          act(edit models[Int(child)], children[Int(child)], moved[Int(child)], step)
        :calendar(step) => change_calendar(edit calendar, step, models)
        :crash => {
          kill()
          start([])
        }
      }

      for at, edit model in models {
        model.calendar = calendar
        model.revise_alerts()
        check_lists(model, children[at])
        check_follow_ups(edit model, children[at])
      }
    }
  })
}

fn act(edit model: Model, school: School, moved: School, action: ChildAction) {
  match action {
    :miss(day) => mark_long(edit model, school, moved, day, is_absent: true)
    :attend(day) => mark_long(edit model, school, moved, day, is_absent: false)
    :miss_short(day) => if model.has_class(day) {
      expect school.short().mark(feb(day), "absent").status() == 204
      model.minutes_late_short[day] = 30
    }
    :come_late(day, minutes) => if model.has_class(day) {
      expect school.short().mark(feb(day), "late", minutes).status() == 204
      model.minutes_late_short[day] = minutes
    }
    :excuse(from, more, is_long_only) => if model.takes_long(from) or not is_long_only {
      through = from + more
      id = school.send_excuse(feb(from), feb(through), if is_long_only { ["2"] } else { none })
      model.excuses.push(ModelExcuse { id, from, through, is_long_only, last_dates: [through] })
    }
    :extend(pick, day) => if not model.excuses.is_empty() {
      edit excuse = model.excuses[pick % model.excuses.size]
      expect outcome(extend(school.guardian.client, excuse.id, feb(day))) == excuse.extend(day)
    }
    :decide(pick, is_approved) => if not model.excuses.is_empty() {
      edit excuse = model.excuses[pick % model.excuses.size]
      if is_approved {
        expect approve_excuse(office(), excuse.id, feb(excuse.through)).status()
          == excuse.approve(excuse.through)
      } else {
        excuse.deny()
        expect deny_excuse(office(), excuse.id).status() == 200
      }
    }
    :approve_as_read(pick, extensions_read) => if not model.excuses.is_empty() {
      edit excuse = model.excuses[pick % model.excuses.size]
      named = excuse.last_dates[extensions_read % excuse.last_dates.size]
      reply = if extensions_read == 0 {
        approve_excuse(office(), excuse.id)
      } else {
        approve_excuse(office(), excuse.id, feb(named))
      }

      expect reply.status() == excuse.approve(named)
    }
    :deny_extension(pick) => if not model.excuses.is_empty() {
      edit excuse = model.excuses[pick % model.excuses.size]
      expect deny_extension(office(), excuse.id).status() == excuse.deny_extension()
    }
    :schedule(day, classes) => {
      model.classes_from[day] = classes
      ids: List<Text> = match classes {
        :both => school.classes()
        :moved => [school.short().class, moved.class]
        :short_only => [school.short().class]
        :neither => []
      }

      expect enroll(school.student, feb(day), ids).status() == 200
    }
    :remove_schedule(pick) => if not model.classes_from.is_empty() {
      from = model.classes_from.keys()[pick % model.classes_from.size]
      _ = model.classes_from.swap_remove(from)
      expect office().delete("/students/{school.student}/schedules/{feb(from)}").status() == 204
    }
    :follow_up(pick, from, count, review) => {
      days = model.unexcused_days().filter(day => day >= from).first_items(count).map(feb)
      follow_up(edit model, school, pick, days, review_choices[review])
    }
  }
}

// Both teachers send the mark, and only the one who has the child that day may.
fn mark_long(edit model: Model, school: School, moved: School, day: Int, is_absent: Bool) {
  (mark, classes) = (if is_absent { "absent" } else { "present" }, model.classes(day))
  expect school.mark(feb(day), mark).status() == if classes is :both { 204 } else { 409 }
  expect moved.mark(feb(day), mark).status() == if classes is :moved { 204 } else { 409 }
  model.mark_long(day, is_absent)
}

fn follow_up(edit model: Model, school: School, pick: Pick, days: List<Text>, review_on: Text?) {
  alerts = followed_alerts(school)
  if alerts.is_empty() { return }

  alert = alerts[pick % alerts.size]
  var fields = json.object().put("note", "Called home").put("review_on", review_on)
  if not days.is_empty() { fields = fields.put("days", days.reversed()) }
  reply = office().post("/alerts/{school.student}/{alert.number}/follow-ups", fields.finish())
  expect outcome(reply) == model.follow_up(alert, days, review_on)
  expect followed_alerts(school).map(each => each.number) == alerts.map(each => each.number)
}

fn policy_path(from: Int, may_merge: Bool) -> Text {
  "/policies/{feb(from)}{if may_merge { "?merge=true" } else { "" }}"
}

fn change_calendar(edit calendar: Calendar, action: CalendarAction, models: [Model]) {
  match action {
    :close(day) => if calendar.close(day) {
      expect office().delete("/days/{feb(day)}").status() == 204
    }
    :open(day, is_short) => {
      minutes = if is_short { 20 } else { 90 }
      reply = office().put("/days/{feb(day)}", usual_day.replace("90", "{minutes}"))
      expect reply.status() == calendar.open(day, minutes)
    }
    :set_policy(from, pick, may_merge) => {
      rule = policies[pick]
      var changed = copy calendar
      changed.policy_from[from] = rule
      fields = policy(rule.absent_percent, rule.window, rule.too_many)
      expect outcome(office().put(policy_path(from, may_merge), fields))
        == calendar.adopt(changed, models, may_merge, ok: 200)
    }
    :remove_policy(pick, may_merge) => if not calendar.policy_from.is_empty() {
      from = calendar.policy_from.keys()[pick % calendar.policy_from.size]
      var changed = copy calendar
      _ = changed.policy_from.swap_remove(from)
      expect outcome(office().delete(policy_path(from, may_merge)))
        == calendar.adopt(changed, models, may_merge, ok: 204)
    }
  }
}

data Listed<T> { items: List<T> }
Listed<T: Json> is Json

fn check_lists(model: Model, school: School) {
  days = school.guardian.client.get("/students/{school.student}/attendance")
  expect json.decode<Listed<ShownDay>>(days.body).items == model.shown_days()

  excuses = school.guardian.client.get("/excuses")
  expect json.decode<Listed<ShownExcuse>>(excuses.body).items == model.shown_excuses()

  alerts =
    json.decode<Listed<ShownAlert>>(office().get("/alerts?student={school.student}").body).items
  expect alerts.size == model.alerts_raised
  expect alerts.filter(alert => alert.status != "merged").sorted_by(alert => alert.from)
    == model.shown_alerts()
}

fn followed_alerts(school: School, query: Str = "") -> List<FollowedAlert> {
  json.decode<Listed<FollowedAlert>>(
    office().get("/alerts?student={school.student}{query}").body
  ).items
}

fn check_follow_ups(edit model: Model, school: School) {
  alerts = followed_alerts(school)
  for alert in alerts {
    holder = alerts.first_where(
      other => other.status != "merged" and other.from <= alert.from <= other.through
    ) else panic("no alert has its dates")
    expect alert.merged_into == if alert.status == "merged" { some(holder.number) } else { none }
    if alert.status == "merged" { model.merge(alert.number, holder.number) }
  }

  for alert in alerts {
    expect alert == model.followed(alert)

    reply = office().get("/alerts/{school.student}/{alert.number}/follow-ups")
    if alert.status == "merged" {
      expect reply.status() == 409
    } else {
      expect json.decode<Listed<ModelFollowUp>>(reply.body).items == model.follow_ups(alert.number)
    }
  }

  expect followed_alerts(school, "&needs_attention=true")
    == alerts.filter(alert => not alert.attention.is_empty())
}
