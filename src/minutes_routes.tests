import server/scenarios
import ./council { add_meeting, add_member, draft, texts_at, with_server }

with scenarios

test "a clerk drafts a meeting's minutes once, and members read them" {
  with_server(() => {
    ann = add_member("Ann").client
    meeting = add_meeting("2027-01-04")
    path = "/meetings/{meeting}/minutes"
    expect ann.get(path).status() == 404
    expect ann.post(path, `{"passages":["Mine"]}`).status() == 403
    expect draft(meeting, []).text_at("error") == "bad_length"
    expect draft(meeting, ["Opened.", " "]).status() == 400
    expect draft("nothing", ["Opened."]).status() == 404

    expect draft(meeting, ["Opened.", "Closed."]).status() == 201
    expect draft(meeting, ["Something else."]).text_at("error") == "already_drafted"
    expect texts_at(ann.get(path), "current") == ["Opened.", "Closed."]
    expect ann.get("{path}/versions").text_at("items.0.clerk") == "carol"
    expect ann.get("{path}/versions/1").int_at("passages.1.id") == 2
    expect ann.get("{path}/versions/2").status() == 404
  })
}
