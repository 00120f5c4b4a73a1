import server/scenarios
import ./school { office, outcome, policy, usual_day, with_server }

with scenarios

test "every school day has a policy to be judged by" {
  with_server(() => {
    expect outcome(office().put("/days/2027-02-01", usual_day)) == "409 no_policy"
    expect office().put("/policies/2027-02-01", policy()).status() == 200
    expect outcome(office().put("/days/2027-01-31", usual_day)) == "409 no_policy"
    expect office().put("/days/2027-02-01", usual_day).status() == 200
    expect office().get("/days").int_at("items.0.periods.1.minutes") == 90

    expect outcome(office().delete("/policies/2027-02-01")) == "409 no_policy"
    expect office().get("/policies").text_at("items.0.from") == "2027-02-01"
    expect office().delete("/days/2027-02-01").status() == 204
    expect office().delete("/policies/2027-02-01").status() == 204
  })
}

test "a policy or a day that makes no sense is refused" {
  with_server(() => {
    for bad in [
      policy(window_days: 1, unexcused_days: 1),
      policy(unexcused_days: 0),
      policy(window_days: 2, unexcused_days: 3),
      policy(absent_percent: 24),
      policy(absent_percent: 101),
    ] {
      expect office().put("/policies/2027-01-01", bad).status() == 400
    }

    expect office().put("/policies/2027-01-01", policy()).status() == 200
    for bad in [
      `{"periods":[]}`,
      usual_day.replace(`"2"`, `"1"`),
      usual_day.replace("30", "0"),
      usual_day.replace("30", "1351"),
    ] {
      expect office().put("/days/2027-02-01", bad).status() == 400
    }

    expect office().put("/days/2027-02-30", usual_day).status() == 404
  })
}
