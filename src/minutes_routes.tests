import server/scenarios
import ./council {
  add_meeting, add_member, amend, change, clerk, dearer_tea, draft, drafted_meeting, first_quarter,
  is_conflict, on_approval, on_approval_lapsing, on_proposal, Quarter, revise_draft, status_of,
  texts_at, vote, with_server, wording_of,
}

with scenarios

test "a clerk drafts a meeting's minutes once, and members read them" {
  with_server(() => {
    ann = add_member("Ann").client
    meeting = add_meeting("2027-01-04")
    path = "/meetings/{meeting}/minutes"
    expect ann.get(path).status() == 404
    expect ann.post(path, `{"passages":["Mine"]}`).status() == 403
    expect draft(meeting, []).text_at("error") == "bad_length"
    expect draft(meeting, ["Opened.", " "]).status() == 400
    expect draft("nothing", ["Opened."]).status() == 404

    expect draft(meeting, ["Opened.", "Closed."]).status() == 201
    expect draft(meeting, ["Something else."]).text_at("error") == "already_drafted"
    expect texts_at(ann.get(path), "current") == ["Opened.", "Closed."]
    expect ann.get("{path}/versions").text_at("items.0.clerk") == "carol"
    expect ann.get("{path}/versions/1").int_at("passages.1.id") == 2
    expect ann.get("{path}/versions/2").status() == 404
  })
}

test "each revision makes a version, and the earlier ones stay as they were" {
  with_server(() => {
    meeting = drafted_meeting("2027-01-04")
    first = clerk().get("/meetings/{meeting}/minutes/versions/1").body
    revisions = [
      change("replace", 2, ["Paid $60.", "Took a break."]),
      change("insert_before", 1, ["Minutes"]),
      change("insert_after", 3, ["Signed."]),
      change("strike", 5),
    ]

    for revision in revisions { expect revise_draft(meeting, revision).status() == 201 }
    expect wording_of(meeting) == ["Minutes", "Opened.", "Paid $60.", "Closed.", "Signed."]
    expect clerk().get("/meetings/{meeting}/minutes/versions").int_at("items.size") == 5
    expect clerk().get("/meetings/{meeting}/minutes/versions/1").body == first
  })
}

test "a revision is refused if its passage has changed, or if it makes no sense" {
  with_server(() => {
    meeting = drafted_meeting("2027-01-04")
    for passage in [2, 3] { _ = revise_draft(meeting, change("strike", passage)) }
    refused = [
      (change("replace", 2, ["Paid $70."]), "outdated"),
      (change("insert_after", 2, ["More."]), "outdated"),
      (change("strike", 4), "no_such_passage"),
      (change("replace", 1, ["Opened."]), "no_change"),
      (change("strike", 1), "bad_length"),
    ]

    for (body, code) in refused { expect revise_draft(meeting, body).text_at("error") == code }
    expect revise_draft(meeting, change("replace", 1)).status() == 400
    expect revise_draft(meeting, change("strike", 1, ["Why?"])).status() == 400
    expect wording_of(meeting) == ["Opened."]
  })
}

test "a clerk can't reword or strike the passage of an open amendment, but can revise around it" {
  with_server(() => {
    Quarter { council, january, february, .. } = first_quarter()
    tea = amend(council.ann, january, dearer_tea())
    reword = change("replace", 2, ["Paid $55 for tea."])
    expect is_conflict(revise_draft(january, reword), "amendments_open")
    expect is_conflict(revise_draft(january, change("strike", 2)), "amendments_open")

    beside = change("insert_after", 2, ["Took a break."])
    expect revise_draft(january, beside).int_at("current.version") == 2
    elsewhere = change("replace", 1, ["Opened at 8."])
    expect revise_draft(january, elsewhere).int_at("current.version") == 3
    expect status_of(january, tea) == "open"

    expect vote(february, on_proposal(january, tea), council.all_against()).status() == 201
    expect revise_draft(january, reword).int_at("current.version") == 4
  })
}

test "only an adopted amendment outdates another, which then needs no vote and can't lapse" {
  with_server(() => {
    Quarter { council, january, february, .. } = first_quarter()
    served = amend(council.bo, january, change("insert_after", 3, ["Tea was served."]))
    expect is_conflict(revise_draft(january, change("strike", 3)), "amendments_open")
    strike = amend(council.cy, january, change("strike", 3))
    expect vote(february, on_proposal(january, strike), council.all_for()).status() == 201
    expect status_of(january, served) == "outdated"

    naming_it = on_approval_lapsing(january, 2, [served.text_at("id")])
    expect is_conflict(vote(february, naming_it, council.all_for()), "cannot_lapse")
    expect vote(february, on_approval(january, 2), council.all_for()).status() == 201
  })
}
