// Keeps one student's alerts in step with their runs of absences.
//
// An alert is never removed, and remembers every day that its run has ever spanned. A run that
// touches any of those days belongs to that alert. That's what stops a second alert when a run
// grows, is split by an excuse, or falls under the limit and then passes it again.
import json { Json }
import ./runs { Span }

// An alert is `merged`, for good, once its run has joined that of another alert.
pub type Status = open | withdrawn | merged
pub Status is Json

pub data Alert { span: Span, status: Status }

fn Alert.owns(self, run: Span) -> Bool { @status is not :merged and @span.overlaps(run) }

// Gives the run one open alert, which is new only if the run belongs to none.
fn open_for(edit alerts: List<Alert>, run: Span) {
  // The office may already be following up an open alert, so that's the one to keep.
  kept = alerts.find_where(alert => alert.owns(run) and alert.status is :open)
    else alerts.find_where(alert => alert.owns(run))
  at = kept else {
    alerts.push(Alert { span: run, status: :open })
    return
  }

  var span = run
  for edit alert in alerts {
    if alert.owns(run) {
      span = span.joined(alert.span)
      alert.status = :merged
    }
  }

  alerts[at] = Alert { span, status: :open }
}

// Returns the alerts as they should be for these runs. Each keeps its place, and new ones come
// last.
pub fn revise(before: [Alert], current_runs: [Span]) -> List<Alert> {
  var alerts = copy before
  for run in current_runs { open_for(edit alerts, run) }

  for edit alert in alerts {
    if alert.status is :open and not current_runs.any(run => alert.span.overlaps(run)) {
      alert.status = :withdrawn
    }
  }

  alerts
}
