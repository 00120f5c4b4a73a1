// These tests run the real server on a simulated network, disk and clock.
import server/scenarios { anonymous, as_user, kill, start }
import ./school { add_person, office }

with scenarios

fn with_server(scene: fn()) { scenarios.run(main, settings: school.server_settings, scene) }

test "only the office adds people, whose tokens outlast a crash" {
  with_server(() => {
    teacher = add_person("Tess", "teacher").client
    kill()
    start([])

    body = `{"name":"Gil","role":"guardian"}`
    expect anonymous().post("/people", body).status() == 401
    expect anonymous().with_header("authorization", "Bearer guess").post("/people", body).status()
      == 401
    expect teacher.post("/people", body).status() == 403
    expect office().post("/people", body).status() == 201
    expect office().post("/people", `{"name":"Oz","role":"office"}`).status() == 400
  })
}

test "a token stops working once it's replaced or revoked" {
  with_server(() => {
    tess = add_person("Tess", "teacher")
    path = "/people/{tess.id}/token"
    renewed = as_user("Tess").with_login(office().post(path, ""))
    expect tess.client.get("/people").status() == 401
    expect renewed.get("/people").status() == 403

    expect office().delete(path).status() == 204
    expect renewed.get("/people").status() == 401
    expect office().get("/people").json_at("items.0.can_sign_in") == "false"
    expect office().delete("/people/nobody/token").status() == 404
  })
}

test "a list comes in pages" {
  with_server(() => {
    for name in ["Al", "Bo", "Cy"] { _ = add_person(name, "guardian") }
    first = office().get("/people?limit=2")
    rest = office().get("/people?limit=2&cursor={first.text_at("next")}")
    expect first.int_at("items.size") == 2 and rest.int_at("items.size") == 1
    expect not rest.contains("next")
  })
}
