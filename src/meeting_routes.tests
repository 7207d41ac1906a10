import server/scenarios
import ./council {
  add_meeting, add_member, clerk, first_quarter, is_conflict, move_meeting, on_approval, Quarter,
  restart, set_clock, vote, with_server,
}

with scenarios

test "a clerk adds and edits meetings, and members read them with the latest first" {
  with_server(() => {
    ann = add_member("Ann").client
    (february, january) = (add_meeting("2026-02-02"), add_meeting("2026-01-05"))
    expect ann.get("/meetings").text_at("items.0.id") == february

    moved = `{"date":"2026-02-16","title":"Postponed"}`
    expect ann.put("/meetings/{january}", moved).status() == 403
    expect ann.post("/meetings", moved).status() == 403
    expect clerk().put("/meetings/nothing", moved).status() == 404
    expect clerk().put("/meetings/{january}", moved).status() == 200
    expect ann.get("/meetings").text_at("items.0.title") == "Postponed"
    expect ann.get("/meetings/{january}").text_at("date") == "2026-02-16"
  })
}

test "a meeting that's moved shows each date and title that it had, and who changed them when" {
  with_server(() => {
    Quarter { council, january, february, .. } = first_quarter()
    path = "/meetings/{january}"
    expect clerk().get(path).json_at("formerly") == "[]"
    for (time, date) in [
      ("13:00", "2020-03-03"),
      ("14:00", "2020-03-03"),
      ("15:00", "2026-01-05"),
    ] {
      set_clock("2026-03-10T{time}:00Z")
      moved = move_meeting(january, date, "Other")
      expect moved.status() == 200 and moved.body == clerk().get(path).body
    }

    if each(false, true) { restart() }

    shown = council.ann.client.get(path)
    expect shown.int_at("formerly.size") == 2
    expected = [("2026-01-05", "January", "13:00"), ("2020-03-03", "Other", "15:00")]
    for at, (date, title, time) in expected {
      expect shown.text_at("formerly.{at}.date") == date
      expect shown.text_at("formerly.{at}.title") == title
      expect shown.text_at("formerly.{at}.until").starts_with("2026-03-10T{time}:00")
      expect shown.text_at("formerly.{at}.clerk") == "carol"
    }

    expect clerk().get("/meetings").json_at("items.2") == shown.body
    expect vote(february, on_approval(january, 1), council.all_for()).status() == 201
    expect is_conflict(move_meeting(january, "2026-01-05", "January"), "contradicts_vote")
    expect clerk().get(path).body == shown.body
  })
}

test "no request sets or removes what a meeting formerly was" {
  with_server(() => {
    id = add_meeting("2026-01-05")
    moved = move_meeting(id, "2026-01-05", "Budget")
    body = `{"date":"2026-01-05","title":"Budget","formerly":[]}`
    expect clerk().post("/meetings", body).status() == 400
    expect clerk().put("/meetings/{id}", body).status() == 400
    expect clerk().get("/meetings/{id}").body == moved.body and moved.int_at("formerly.size") == 1
  })
}
