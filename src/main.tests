// These tests run the real server on a simulated network, disk and clock.
import json
import server/scenarios { Reply, anonymous, as_user, kill, start }
import ./school { add_class, add_person, add_student, office, User, with_server }

with scenarios

test "only the office adds people, whose tokens outlast a crash" {
  with_server(() => {
    teacher = add_person("Tess", "teacher").client
    kill()
    start([])

    body = `{"name":"Gil","role":"guardian"}`
    expect anonymous().post("/people", body).status() == 401
    expect anonymous().with_header("authorization", "Bearer guess").post("/people", body).status()
      == 401
    expect teacher.post("/people", body).status() == 403
    expect office().post("/people", body).status() == 201
    expect office().post("/people", `{"name":"Oz","role":"office"}`).status() == 400
  })
}

test "a token stops working once it's replaced or revoked" {
  with_server(() => {
    tess = add_person("Tess", "teacher")
    path = "/people/{tess.id}/token"
    renewed = as_user("Tess").with_login(office().post(path, ""))
    expect tess.client.get("/people").status() == 401
    expect renewed.get("/people").status() == 403

    expect office().delete(path).status() == 204
    expect renewed.get("/people").status() == 401
    expect office().get("/people").json_at("items.0.can_sign_in") == "false"
    expect office().delete("/people/nobody/token").status() == 404
  })
}

test "a list comes in pages" {
  with_server(() => {
    for name in ["Al", "Bo", "Cy"] { _ = add_person(name, "guardian") }
    first = office().get("/people?limit=2")
    rest = office().get("/people?limit=2&cursor={first.text_at("next")}")
    expect first.int_at("items.size") == 2 and rest.int_at("items.size") == 1
    expect not rest.contains("next")
  })
}

test "a guardian is shown their own children, for as long as they're the guardian" {
  with_server(() => {
    (gil, tess) = (add_person("Gil", "guardian"), add_person("Tess", "teacher"))
    sam = add_student("Sam", [gil.id, gil.id])
    _ = add_student("Zoe", [])
    expect office().get("/students").int_at("items.size") == 2
    expect gil.client.get("/students").json_at("items") == "[\{\"id\":\"{sam}\",\"name\":\"Sam\"}]"
    expect tess.client.get("/students").int_at("items.size") == 0

    with_teacher = json.object().put("name", "Sam").put("guardians", [tess.id]).finish()
    expect office().put("/students/{sam}", with_teacher).text_at("error") == "not_a_guardian"
    expect office().put("/students/{sam}", `{"name":"Sam","guardians":[]}`).status() == 200
    expect gil.client.get("/students").int_at("items.size") == 0
  })
}

fn hand_over(class: Str, teacher: User) -> Reply {
  office()
    .put("/classes/{class}", json.object().put("name", "Art").put("teacher", teacher.id).finish())
}

test "a teacher is shown their own classes, which the office can hand over" {
  with_server(() => {
    (tess, tom) = (add_person("Tess", "teacher"), add_person("Tom", "teacher"))
    art = add_class("Art", "1", tess)
    expect tess.client.get("/classes").contains(art)
      and not tom.client.get("/classes").contains(art)

    expect hand_over(art, add_person("Gil", "guardian")).text_at("error") == "not_a_teacher"
    expect hand_over(art, tom).status() == 200
    expect tom.client.get("/classes").contains(art)
      and not tess.client.get("/classes").contains(art)
  })
}
