// Draws runs of edits for the server and the model to agree on.
import random
import server/scenarios
import ./model { Classes }
import ./requests { Action, Child, ChildAction, compare }

with scenarios

type Actions = List<Action> where it.size <= 24

// The absences come first, since few generated actions would reach an alert by themselves.
test "the server agrees with a model of the spec" (is_absent: [Bool; 12], actions: Actions) {
  set_time_limit(5m)
  var absences = List<Action>()
  for day in 1..=12 {
    if is_absent[day - 1] {
      absences += Child.all.map(child => Action.child(child, :miss(day)))
    }
  }

  compare(0, absences + actions)
}

fn draw_child_action(edit rng: random.Rng) -> ChildAction {
  (day, pick, heads) = (1 + rng.below(12), rng.below(4), rng.below(2) == 0)
  full_time: Classes = if pick < 2 { :both } else { :moved }
  match rng.below(14) {
    0..=2 => :miss(day)
    3 => :miss_short(day)
    4 => :come_late(day, 1 + rng.below(30))
    5..=6 => :attend(day)
    7 => :excuse(day, pick, heads)
    8..=10 => :decide(pick, heads)
    11 => :schedule(day, if heads { full_time } else if pick < 2 { :short_only } else { :neither })
    12 => :remove_schedule(pick)
    // Otherwise a student who lost their first schedule would seldom be marked again.
    else => :schedule(1, full_time)
  }
}

fn draw_action(edit rng: random.Rng) -> Action {
  (day, pick, heads) = (1 + rng.below(12), rng.below(4), rng.below(2) == 0)
  match rng.below(32) {
    0 => :calendar(:close(day))
    1..=2 => :calendar(:open(day, heads))
    3 => :calendar(:set_policy(1, pick, heads))
    4 => :calendar(:set_policy(day, pick, heads))
    5 => :calendar(:remove_policy(pick, heads))
    else => :child(if heads { :sam } else { :zoe }, draw_child_action(edit rng))
  }
}

// Generated lists are short, and seldom approve an excuse or move a day that an alert depends on.
test "the server agrees with the model through long runs of edits" {
  set_time_limit(5m)
  var rng = random.new(each(0..24))
  compare(0, List.filled_by(240, _ => draw_action(edit rng)))
}

// The runs above begin with no absences, and so seldom have a long stretch.
test "the server agrees with the model for children who are mostly away" {
  set_time_limit(5m)
  var rng = random.new(each(0..24)), steps = List<Action>()
  for child in Child.all {
    for pick in 0..4 {
      steps.push(:child(child, :excuse(1 + rng.below(12), rng.below(4), false)))
      steps.push(:child(child, :decide(pick, true)))
    }

    for day in 1..=12 {
      if rng.below(6) > 0 { steps.push(:child(child, :miss(day))) }
    }
  }

  steps += List.filled_by(120, _ => draw_action(edit rng))
  compare(rng.below(4), steps)
}

// Days are marked in any order under a short window, so alerts are raised apart and then merge.
test "the server agrees with the model while the office follows up" {
  set_time_limit(5m)
  var rng = random.new(each(0..24)), steps = List<Action>()
  for _ in 0..40 {
    child = Child.all[rng.below(2)]
    steps.push(:child(child, :miss(1 + rng.below(12))))
    steps.push(
      :child(child, :follow_up(rng.below(4), 1 + rng.below(12), rng.below(4), rng.below(4)))
    )
    steps.push(draw_action(edit rng))
  }

  compare(1, steps)
}

// The last dates creep forward, so that an excuse is extended both before and after its decisions.
test "the server agrees with the model while guardians extend their excuses" {
  set_time_limit(5m)
  var rng = random.new(each(0..12)), steps = List<Action>()
  for child in Child.all {
    for day in 1..=12 { steps.push(:child(child, :miss(day))) }
    for _ in 0..2 {
      steps.push(:child(child, :excuse(1 + rng.below(3), 0, rng.below(2) == 0)))
    }
  }

  for round in 0..30 {
    child = Child.all[rng.below(2)]
    steps.push(:child(child, :decide(rng.below(4), rng.below(4) > 0)))
    steps.push(:child(child, :extend(rng.below(4), 1 + round / 3 + rng.below(3))))
    if rng.below(3) == 0 { steps.push(:child(child, :deny_extension(rng.below(4)))) }
    if rng.below(2) == 0 {
      steps.push(:child(child, :approve_as_read(rng.below(4), rng.below(4))))
    }

    steps.push(draw_action(edit rng))
  }

  compare(rng.below(4), steps)
}

// Scattered absences under a short window raise alerts that a longer one joins. So can a lower
// threshold, which turns a missed short class between them into an absence.
test "the server agrees with the model while the office changes its policies" {
  set_time_limit(5m)
  var rng = random.new(each(0..24)), steps = List<Action>()
  for child in Child.all {
    for day in 1..=12 {
      match rng.below(4) {
        0..=1 => steps.push(:child(child, :miss(day)))
        2 => steps.push(:child(child, :miss_short(day)))
        else => {}
      }
    }
  }

  for _ in 0..24 {
    (pick, may_merge) = (rng.below(4), rng.below(8) == 0)
    steps.push(:calendar(match rng.below(3) {
      0 => :set_policy(1, pick, may_merge)
      1 => :set_policy(1 + rng.below(12), pick, may_merge)
      else => :remove_policy(pick, may_merge)
    }))
  }

  compare(rng.below(2), steps)
}
