// The office says which thresholds and alert rule apply from each date on.
import error
import json { Json }
import time { Date }
import server/http { Request, Response, SignedIn, Staff }
import server/verbs { Verbs }
import ./merge_consent { Consent }
import ./paging { Page, PageQuery }
import ./rollup { Thresholds }
import ./state { AlertRule, database, Policy, State }

pub fn add_routes(edit router: http.Router<Text>) {
  router.read("GET /policies", list_policies)

  // One of these may recalculate years of alerts for the whole school.
  router.with(http.Options { cpu: 10s }, group => {
    group.write("PUT /policies/:from", put_policy)
    group.write("DELETE /policies/:from", remove_policy)
  })
}

data PolicyView is Json { from: Date, thresholds: Thresholds, alert: AlertRule }

fn policy_view(from: Date, policy: Policy) -> PolicyView {
  PolicyView { from, thresholds: policy.thresholds, alert: policy.alert }
}

fn list_policies(_: SignedIn<Text>, request: Request, query: PageQuery) -> Page<PolicyView> {
  database.read(request, state => {
    paging.reply(
      state.policies.all()
        .page(query.cursor, query.limit, (from, policy) => policy_view(from, policy))
    )
  })
}

data PolicyFields is Json { thresholds: Thresholds, alert: AlertRule }

fn put_policy(
  caller: Staff<Text>,
  request: Request,
  from: Date,
  consent: Consent,
  fields: PolicyFields,
) -> Response {
  policy = Policy { thresholds: fields.thresholds, alert: fields.alert }
  database.write(request, caller, (state, tx) => {
    state.policies.put(from, policy)
    consent.record(edit state, tx.user_id)
    http.json_of(200, policy_view(from, policy))
  })
}

fn remove_policy(caller: Staff<Text>, request: Request, from: Date, consent: Consent) -> Response {
  database.write(request, caller, (state, tx) => {
    if not state.policies.has(from) { fail error.not_found() }

    state.policies.remove(from)
    consent.record(edit state, tx.user_id)
    check_days_have_policy(state)
    http.empty(204)
  })
}

pub fn check_days_have_policy(state: State) {
  if not state.every_day_has_policy() {
    fail error.conflict(
      "a policy has to start on or before the first school day",
      code: "no_policy",
    )
  }
}
