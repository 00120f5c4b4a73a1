import server/scenarios
import ./school { add_class, add_person, add_student, enroll, office, outcome, with_server }

with scenarios

test "a student takes one class in a period" {
  with_server(() => {
    tess = add_person("Tess", "teacher")
    (art, band, math) =
      (add_class("Art", "1", tess), add_class("Band", "1", tess), add_class("Math", "2", tess))
    sam = add_student("Sam", [])
    expect outcome(enroll(sam, "2027-02-01", [art, band])) == "400 period_clash"
    expect outcome(enroll(sam, "2027-02-01", [art, art])) == "400 period_clash"
    expect outcome(enroll(sam, "2027-02-01", ["latin"])) == "400 unknown_class"
    expect enroll("nobody", "2027-02-01", [art]).status() == 404
    expect enroll(sam, "2027-02-01", [art, math]).status() == 200
    expect enroll(sam, "2027-02-08", [band, math]).status() == 200

    expect office().delete("/students/{sam}/schedules/2027-02-01").status() == 204
    expect office().get("/students/{sam}/schedules").text_at("items.0.classes.0") == band
  })
}

test "only the office and a student's guardians see their schedules" {
  with_server(() => {
    (gil, other) = (add_person("Gil", "guardian"), add_person("Other", "guardian"))
    path = "/students/{add_student("Sam", [gil.id])}/schedules"
    expect office().get(path).status() == 200 and gil.client.get(path).status() == 200
    expect other.client.get(path).status() == 404
  })
}
