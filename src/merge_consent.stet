// A merge is for good, so a change of policy makes one only if its request has ?merge=true.
//
// The route has the request, but alerts are recalculated after it. `State.rules` sees the merge,
// but not the request. So the route passes its consent to the rules through `State.merge_consents`.
//
// That's a count, because all that a rule can tell about this change is what it edited. A flag
// would stay set for the next request, and setting it again would edit nothing. A count differs
// just in the change that consents.
import error
import server/http
import ./query { TrueOrFalse }
import ./state { State }

pub data Consent { merge: TrueOrFalse? }
pub Consent is http.Query { null_is_none = false }

// A route that changes a policy calls this in the same change.
pub fn Consent.record(self, edit state: State, by: Str) {
  if @merge is some(merge) and merge.is_true {
    state.merge_consents.put(by, (state.merge_consents.get(by) else 0) + 1)
  }
}

// A request may break this rule. It fails, since `guard_rule` can't give an error its own code.
pub fn check(before: State, after: State, by: Str) {
  has_consent = after.merge_consents.get(by) != before.merge_consents.get(by)
  if changes_a_policy(before, after) and not has_consent and merges_an_alert(before, after) {
    fail error.conflict(
      "that would merge alerts for good, so send it with ?merge=true if you mean it",
      code: "would_merge_alerts",
    )
  }
}

// No changed row can pass this test, so they all do only if there are none.
fn changes_a_policy(before: State, after: State) -> Bool {
  not after.policies.all_changes(before.policies, (_, _, _) => false)
}

fn merges_an_alert(before: State, after: State) -> Bool {
  not after.alerts.all_changes(before.alerts, (_, _, now) => now?.alert.status is not some(:merged))
}
