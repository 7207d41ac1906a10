import server/scenarios
import ./council { add_meeting, add_member, clerk, with_server }

with scenarios

test "a clerk adds and edits meetings, and members read them with the latest first" {
  with_server(() => {
    ann = add_member("Ann").client
    (february, january) = (add_meeting("2027-02-01"), add_meeting("2027-01-04"))
    expect ann.get("/meetings").text_at("items.0.id") == february

    moved = `{"date":"2027-02-15","title":"Postponed"}`
    expect ann.put("/meetings/{january}", moved).status() == 403
    expect ann.post("/meetings", moved).status() == 403
    expect clerk().put("/meetings/nothing", moved).status() == 404
    expect clerk().put("/meetings/{january}", moved).status() == 200
    expect ann.get("/meetings").text_at("items.0.title") == "Postponed"
    expect ann.get("/meetings/{january}").text_at("date") == "2027-02-15"
  })
}
