// A clerk's warning that a vote is wrong, where the vote itself has to stand.
import json
import server/scenarios { Reply }
import ./council {
  amend, clerk, correct, draft, first_quarter, is_conflict, later_opening, minutes_of, motion,
  on_approval, on_proposal, Quarter, restart, send_rectification, shown_vote, status_of, vote,
  with_server,
}

with scenarios

fn dispute(ids: [Text]) -> Reply { send_rectification(disputed: ids) }

fn lists_disputed(meeting: Str, ids: [Text]) -> Bool {
  minutes_of(meeting).json_at("disputed_votes") == json.encode(ids)
}

test "a disputed approval stands, and warns whoever reads the vote or the minutes" {
  with_server(() => {
    Quarter { council, january, february, march } = first_quarter()
    entered = vote(february, on_approval(january, 1), council.ayes())
    v = entered.text_at("id")
    expect entered.json_at("disputed") == "false" and lists_disputed(january, [])

    r = dispute([v])
    expect r.status() == 201 and r.json_at("disputed") == json.encode([v])
    for list in ["rolls", "void", "seats"] { expect r.json_at(list) == "[]" }
    expect shown_vote(v).json_at("disputed") == "true"
    expect shown_vote(v).json_at("rectifications") == json.encode([r.text_at("id")])
    expect minutes_of(january).text_at("status") == "approved" and lists_disputed(january, [v])

    s = dispute([v])
    expect s.status() == 201 and lists_disputed(january, [v])
    expect is_conflict(send_rectification(void: [v]), "cannot_void")
    correction = on_proposal(january, correct(council.ann, january, later_opening()))
    expect vote(march, correction, council.all_for()).status() == 201

    if each(false, true) { restart() }

    shown = shown_vote(v)
    expect shown.json_at("disputed") == "true" and shown.json_at("carried") == "true"
    expect shown.json_at("roll") == entered.json_at("roll")
    expect shown.json_at("rectifications") == json.encode([r.text_at("id"), s.text_at("id")])
    expect clerk().get("/meetings/{february}/votes").json_at("items.0") == shown.body
    expect clerk().get("/rectifications/{r.text_at("id")}").body == r.body
    expect minutes_of(january).text_at("status") == "corrected" and lists_disputed(january, [v])
  })
}

test "a disputed rejection stands until it's void, and then the minutes no longer list it" {
  with_server(() => {
    Quarter { council, january, february, .. } = first_quarter()
    a = amend(council.ann, january, later_opening())
    v = vote(february, on_proposal(january, a), council.all_against()).text_at("id")
    m = vote(february, motion, council.all_for()).text_at("id")
    expect send_rectification(void: [v], disputed: [v]).status() == 400
    expect dispute([v, "nothing"]).status() == 404 and shown_vote(v).json_at("disputed") == "false"

    expect dispute([m, v]).status() == 201
    expect status_of(january, a) == "rejected" and lists_disputed(january, [v])

    voided = send_rectification(void: [v])
    expect voided.status() == 201 and voided.json_at("disputed") == "[]"
    expect status_of(january, a) == "open" and lists_disputed(january, [])
    expect shown_vote(v).json_at("disputed") == "true"
    again = dispute([v])
    expect is_conflict(again, "already_void") and again.text_at("vote") == v
  })
}

test "minutes list just their own disputed votes, in the order of entry" {
  with_server(() => {
    Quarter { council, january, february, march } = first_quarter()
    _ = draft(february, ["Opened."])
    [first, other, second] = [(march, january), (march, february), (february, january)].map(
      ((meeting, of)) => vote(meeting, on_approval(of, 1), council.all_against()).text_at("id")
    ) else panic("three were entered")

    expect dispute([second]).status() == 201 and dispute([other, first]).status() == 201
    expect lists_disputed(january, [first, second]) and lists_disputed(february, [other])

    expect send_rectification(rolls: [(first, council.tie())]).status() == 201
    expect shown_vote(first).json_at("disputed") == "true"
    expect lists_disputed(january, [first, second])
  })
}
