fn span(first: DayNumber, last: DayNumber) -> Span { Span { first, last } }

// Revises an empty history for each list of runs in turn, and describes the alerts. The student
// comes to school on every day outside a run.
fn after(steps: [List<Span>]) -> Text {
  var alerts = List<Alert>()
  for current_runs in steps { alerts = revise(alerts, current_runs, _ => :present) }

  alerts.map(alert => "{alert.status.name} {alert.span.first}-{alert.span.last}").join(", ")
}

test "a run that grows keeps its alert, and a separate run gets its own" {
  expect after([[span(3, 5)], [span(3, 6)], [span(1, 6)]]) == "open 1-6"
  expect after([[span(1, 3)], [span(1, 3), span(9, 11)]]) == "open 1-3, open 9-11"
}

test "an alert is withdrawn with its run, and reopened if that comes back" {
  expect after([[span(1, 3)], []]) == "withdrawn 1-3"
  expect after([[span(1, 3)], [], [span(3, 5)]]) == "open 1-5"
  expect after([[span(1, 3)], [], [span(4, 6)]]) == "withdrawn 1-3, open 4-6"
}

test "the halves of a run that's split share its alert" {
  expect after([[span(1, 12)], [span(1, 3), span(10, 12)]]) == "open 1-12"
  expect after([[span(1, 12)], [span(1, 3)], [span(1, 3), span(10, 12)]]) == "open 1-12"
}

test "runs that join keep one alert, even if they part again" {
  apart: List<Span> = [span(1, 3), span(9, 11)]
  expect after([apart, [span(1, 11)]]) == "open 1-11, merged 9-11"
  expect after([apart, [span(1, 11)], apart]) == "open 1-11, merged 9-11"
}

test "an open alert is kept in preference to an older one that was withdrawn" {
  expect after([[span(1, 3)], [span(9, 11)], [span(3, 11)]]) == "merged 1-3, open 1-11"
}

type Day = Int where 0 <= it <= 30

test "revising again for the same runs changes nothing" (
  steps: List<List<Day>>,
  others: [DayStatus?; 31],
) {
  var alerts = List<Alert>()
  for days in steps {
    absences = days.map(day => runs.Absence { day, window_start: day - 3, too_many: 2 })
    var statuses = others
    for day in days { statuses[day] = :absent }

    alerts = for_absences(alerts, absences, day => statuses[day])
    expect for_absences(alerts, absences, day => statuses[day]) == alerts
  }
}

test "an alert that grows along a stretch takes in one that lies on days without a class" {
  before = [
    Alert { span: span(1, 3), status: :withdrawn },
    Alert { span: span(5, 7), status: :open },
  ]

  expect revise(before, [span(9, 11)], day => if 4 <= day <= 8 { none } else { :absent })
    == [Alert { span: span(1, 11), status: :open }, Alert { span: span(5, 7), status: :merged }]
}
