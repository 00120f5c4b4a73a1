// These tests run the real server on a simulated network, disk and clock.
import server/scenarios { anonymous, kill, start }
import ./school { add_person, office }

with scenarios

fn with_server(scene: fn()) { scenarios.run(main, settings: school.server_settings, scene) }

test "only the office adds people, whose tokens outlast a crash" {
  with_server(() => {
    teacher = add_person("Tess", "teacher").client
    kill()
    start([])

    body = `{"name":"Gil","role":"guardian"}`
    expect anonymous().post("/people", body).status() == 401
    expect anonymous().with_header("authorization", "Bearer guess").post("/people", body).status()
      == 401
    expect teacher.post("/people", body).status() == 403
    expect office().post("/people", body).status() == 201
    expect office().post("/people", `{"name":"Oz","role":"office"}`).status() == 400
  })
}
