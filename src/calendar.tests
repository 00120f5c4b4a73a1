import server/scenarios
import ./school { office, policy, with_server }

with scenarios

const two_periods = `{"periods":[{"name":"1","minutes":30},{"name":"2","minutes":90}]}`

test "every school day has a policy to be judged by" {
  with_server(() => {
    expect office().put("/days/2027-02-01", two_periods).text_at("error") == "no_policy"
    expect office().put("/policies/2027-02-01", policy()).status() == 200
    expect office().put("/days/2027-01-31", two_periods).text_at("error") == "no_policy"
    expect office().put("/days/2027-02-01", two_periods).status() == 200
    expect office().get("/days").int_at("items.0.periods.1.minutes") == 90

    expect office().delete("/policies/2027-02-01").text_at("error") == "no_policy"
    expect office().get("/policies").text_at("items.0.from") == "2027-02-01"
    expect office().delete("/days/2027-02-01").status() == 204
    expect office().delete("/policies/2027-02-01").status() == 204
  })
}

test "a policy or a day that makes no sense is refused" {
  with_server(() => {
    for bad in [
      policy(window_days: 1, unexcused_days: 1),
      policy(unexcused_days: 0),
      policy(window_days: 2, unexcused_days: 3),
      policy(absent_percent: 24),
      policy(absent_percent: 101),
    ] {
      expect office().put("/policies/2027-01-01", bad).status() == 400
    }

    expect office().put("/policies/2027-01-01", policy()).status() == 200
    for bad in [
      `{"periods":[]}`,
      two_periods.replace(`"2"`, `"1"`),
      two_periods.replace("30", "0"),
      two_periods.replace("30", "1351"),
    ] {
      expect office().put("/days/2027-02-01", bad).status() == 400
    }

    expect office().put("/days/2027-02-30", two_periods).status() == 404
  })
}
