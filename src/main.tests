// The whole server, under races, failures and callers who shouldn't be let in.
import json
import tasks
import server/access_test { Customer }
import server/request_search
import server/scenarios { Reply }
import ./council {
  add_meeting, add_member, amend, change, clerk, correct, draft, drafted_meeting, meeting_json,
  member_json, minutes_of, motion, on_approval, on_proposal, rectification_json, respelling_json,
  revise_draft, seat_council, send_rectification, send_respelling, set_terms, shown_vote, status_of,
  vote, vote_json, with_server, wording_of,
}
import ./roll { Roll }

with scenarios

// Sends two requests at once, in every order of the server's tasks, and returns which one worked.
fn only_winner(send: concurrent fn(Int) -> Reply) -> Int {
  replies = simulate(only: [], () => tasks.map_index(2, i => send(i)))
  expect replies.count(reply => reply.status() < 300) == 1
  replies.find_where(reply => reply.status() < 300) else panic("one of them worked")
}

test "when rival amendments are adopted at once, only one takes effect" {
  with_server(() => {
    council = seat_council()
    meeting = drafted_meeting("2026-01-05")
    rivals = ["Paid $60.", "Paid $70."]
    subjects = rivals.map(text => {
      on_proposal(meeting, amend(council.ann, meeting, change("replace", 2, [text])))
    })

    winner = only_winner(i => vote(meeting, subjects[i], council.ayes()))
    expect wording_of(meeting) == ["Opened.", rivals[winner], "Closed."]
    expect clerk().get("/meetings/{meeting}/votes").int_at("items.size") == 1
  })
}

test "when two meetings' amendments to different passages are entered at once, both take effect" {
  with_server(() => {
    council = seat_council()
    meetings = [drafted_meeting("2026-01-05"), add_meeting("2026-02-02")]
    subjects = [1, 3].map(passage => {
      on_proposal(meetings[0], amend(council.ann, meetings[0], change("strike", passage)))
    })

    _ = simulate(only: [], () => {
      tasks.map_index(2, i => vote(meetings[i], subjects[i], council.ayes()))
    })

    expect wording_of(meetings[0]) == ["Paid $50."]
  })
}

test "a revision or an amendment that races the final vote doesn't slip past it" {
  with_server(() => {
    council = seat_council()
    meeting = drafted_meeting("2026-01-05")
    is_by_clerk = each(true, false)
    winner = only_winner(i => {
      if i == 0 {
        return vote(meeting, on_approval(meeting, 1), council.ayes())
      }

      strike = change("strike", 1)
      if is_by_clerk { revise_draft(meeting, strike) } else { amend(council.ann, meeting, strike) }
    })

    expect minutes_of(meeting).text_at("status") == if winner == 0 { "approved" } else { "draft" }
  })
}

test "of an amendment and a revision that strikes its passage at once, only one is saved" {
  with_server(() => {
    ann = add_member("Ann")
    meeting = drafted_meeting("2026-01-05")
    strike = change("strike", 1)
    _ = only_winner(i => if i == 0 {
      amend(ann, meeting, strike)
    } else {
      revise_draft(meeting, strike)
    })
  })
}

test "an amendment doesn't both lapse and get a vote, if they're entered at once" {
  with_server(() => {
    council = seat_council()
    meeting = drafted_meeting("2026-01-05")
    late = amend(council.ann, meeting, change("strike", 1))
    subjects = [on_approval(meeting, 1, [late.text_at("id")]), on_proposal(meeting, late)]
    rolls = [council.ayes(), council.tie()]
    winner = only_winner(i => vote(meeting, subjects[i], rolls[i]))
    expect status_of(meeting, late) == if winner == 0 { "lapsed" } else { "rejected" }
  })
}

test "an approval and a later meeting's vote on the draft aren't both saved" {
  with_server(() => {
    council = seat_council()
    meetings = [drafted_meeting("2026-01-05"), add_meeting("2026-02-02")]
    rolls = [council.ayes(), council.tie()]
    _ = only_winner(i => vote(meetings[i], on_approval(meetings[0], 1), rolls[i]))
  })
}

test "a vote and the end of a seat that it counts aren't both saved" {
  with_server(() => {
    council = seat_council()
    meeting = add_meeting("2026-01-05")
    _ = only_winner(i => {
      if i == 0 { vote(meeting, motion, council.ayes()) } else { set_terms(council.ann, "[]") }
    })
  })
}

test "when a member is renamed twice at once, neither name is lost" {
  with_server(() => {
    path = "/members/{add_member("Ann").id}"
    names = ["Ann Lee", "Zed"]
    _ = simulate(
      only: [],
      () => tasks.map_index(2, i => clerk().put(path, member_json(names[i], "[]"))),
    )
    shown = clerk().get(path)
    expect shown.text_at("former_names.0.name") == "Ann"
    expect [shown.text_at("former_names.1.name"), shown.text_at("name")].sorted()
      == ["Ann Lee", "Zed"]
  })
}

test "when a meeting is retitled twice at once, neither title is lost" {
  with_server(() => {
    path = "/meetings/{add_meeting("2026-01-05", "January")}"
    bodies = ["Budget", "Roads"].map(title => meeting_json("2026-01-05", title))
    _ = simulate(only: [], () => tasks.map_index(2, i => clerk().put(path, bodies[i])))
    shown = clerk().get(path)
    expect shown.text_at("formerly.0.title") == "January"
    expect [shown.text_at("formerly.1.title"), shown.text_at("title")].sorted()
      == ["Budget", "Roads"]
  })
}

test "of two proposals at once, only one gets the last of a member's allowance" {
  set_time_limit(120s)
  with_server(() => {
    ann = add_member("Ann")
    meetings = [drafted_meeting("2026-01-05"), drafted_meeting("2026-02-02")]
    text = "w".repeat(20_000)
    large = change("replace", 1, List.filled(13, text[..]))
    for _ in 0..19 { expect amend(ann, meetings[0], large).status() == 201 }

    _ = only_winner(i => amend(ann, meetings[i], change("replace", 1, [text])))
  })
}

test "whatever fails, a vote and its amendment are saved together, and only once" {
  with_server(() => {
    council = seat_council()
    meeting = drafted_meeting("2026-01-05")
    amendment = amend(council.ann, meeting, change("insert_after", 3, ["Signed."]))
    body = vote_json(on_proposal(meeting, amendment), council.ayes())
    (sender, path) = (clerk().with_header("idempotency-key", "k"), "/meetings/{meeting}/votes")

    reply = simulate(() => sender.post(path, body))
    saved = clerk().get(path).int_at("items.size")
    expect wording_of(meeting).size == 3 + saved
    if reply.end is :status(201) { expect saved == 1 }

    expect sender.post(path, body).status() == 201
    expect clerk().get(path).int_at("items.size") == 1
    expect wording_of(meeting) == ["Opened.", "Paid $50.", "Closed.", "Signed."]
  })
}

test "a rejection isn't voided as its passage is struck or its minutes are approved" {
  with_server(() => {
    council = seat_council()
    meeting = drafted_meeting("2026-01-05")
    proposed = amend(council.ann, meeting, change("strike", 1))
    rejection = vote(meeting, on_proposal(meeting, proposed), council.tie()).text_at("id")
    is_approval = each(true, false)
    winner = only_winner(i => {
      if i == 0 { return send_rectification(void: [rejection]) }
      if is_approval {
        return vote(meeting, on_approval(meeting, 1), council.ayes())
      }

      revise_draft(meeting, change("strike", 1))
    })

    expect status_of(meeting, proposed) == if winner == 0 { "open" } else { "rejected" }
  })
}

test "a vote and a rectification that ends a seat that it counts aren't both saved" {
  with_server(() => {
    council = seat_council()
    meeting = add_meeting("2026-01-05")
    _ = only_winner(i => {
      if i == 0 { return vote(meeting, motion, council.ayes()) }
      send_rectification(seats: [(council.ann.id, "[]")])
    })
  })
}

test "when a vote is given two rolls at once, none of its three is lost" {
  with_server(() => {
    council = seat_council()
    id = vote(add_meeting("2026-01-05"), motion, council.tie()).text_at("id")
    rolls = [council.all_against(), Roll { absent: council.all_against().against }]
    replies =
      simulate(only: [], () => tasks.map_index(2, i => send_rectification([(id, rolls[i])])))
    [first, second] = replies.sorted_by(reply => reply.text_at("id")) else panic("two were sent")
    expect first.json_at("rolls.0.was") == json.encode(council.tie())
    expect second.json_at("rolls.0.was") == first.json_at("rolls.0.roll")
    expect shown_vote(id).json_at("roll") == second.json_at("rolls.0.roll")
  })
}

test "when a vote is disputed and given a roll at once, neither is lost" {
  with_server(() => {
    council = seat_council()
    id = vote(add_meeting("2026-01-05"), motion, council.tie()).text_at("id")
    _ = simulate(only: [], () => tasks.map_index(2, i => if i == 0 {
      send_rectification(disputed: [id])
    } else {
      send_rectification(rolls: [(id, council.all_against())])
    }))

    shown = shown_vote(id)
    expect shown.json_at("disputed") == "true" and shown.int_at("rectifications.size") == 2
    expect shown.json_at("roll") == json.encode(council.all_against())
  })
}

test "whatever fails, a rectification is saved whole, and only once" {
  with_server(() => {
    council = seat_council()
    meeting = add_meeting("2026-01-05")
    votes = List.filled_by(2, _ => vote(meeting, motion, council.ayes()).text_at("id"))
    without_cy = Roll { ..council.ayes(), against: [] }
    disputed = vote(add_meeting("2025-12-01"), motion, council.ayes()).text_at("id")
    seats: List<(Text, Str)> = [(council.cy.id, `[{"from":"2020-01-01","through":"2025-12-31"}]`)]
    body = rectification_json([(votes[0], without_cy)], [votes[1]], seats, [disputed])
    sender = clerk().with_header("idempotency-key", "k")

    reply = simulate(() => sender.post("/rectifications", body))
    saved = clerk().get("/rectifications").int_at("items.size")
    if reply.end is :status(201) { expect saved == 1 }
    expect shown_vote(votes[0]).int_at("roll.against.size") == 1 - saved
    expect shown_vote(votes[1]).json_at("void") == "{saved == 1}"
    expect shown_vote(disputed).json_at("disputed") == "{saved == 1}"
    expect clerk().get("/seats/2026-01-05").int_at("items.size") == 3 - saved

    expect sender.post("/rectifications", body).status() == 201
    expect clerk().get("/rectifications").int_at("items.size") == 1
  })
}

test "a respelling isn't saved along with a rival, an amendment or the final vote" {
  with_server(() => {
    council = seat_council()
    meeting = drafted_meeting("2026-01-05")
    rival = each(0..3)
    winner = only_winner(i => {
      if i == 0 { return send_respelling(meeting, "Paid", "Spent") }
      match rival {
        0 => send_respelling(meeting, "Paid", "Owed")
        1 => amend(council.ann, meeting, change("strike", 2))
        else => vote(meeting, on_approval(meeting, 1), council.ayes())
      }
    })

    expect (wording_of(meeting)[1] == "Spent $50.") == (winner == 0)
  })
}

test "when two words of a passage are respelled at once, neither change is lost" {
  with_server(() => {
    meeting = drafted_meeting("2026-01-05")
    (from, to) = (["Paid", "50"], ["Spent", "60"])
    _ = simulate(only: [], () => tasks.map_index(2, i => send_respelling(meeting, from[i], to[i])))
    expect wording_of(meeting) == ["Opened.", "Spent $60.", "Closed."]
    expect minutes_of(meeting).int_at("current.version") == 3
  })
}

test "whatever fails, a respelling is saved whole, and only once" {
  with_server(() => {
    meeting = add_meeting("2026-01-05")
    _ = draft(meeting, ["Lee came.", "Lee left."])
    (path, body) = ("/meetings/{meeting}/minutes", respelling_json("Lee", "Jo Lee"))
    sender = clerk().with_header("idempotency-key", "k")

    reply = simulate(() => sender.post("{path}/respellings", body))
    versions = clerk().get("{path}/versions").int_at("items.size")
    if reply.end is :status(201) { expect versions == 2 }
    name = if versions == 1 { "Lee" } else { "Jo Lee" }
    expect wording_of(meeting) == ["{name} came.", "{name} left."]

    expect sender.post("{path}/respellings", body).int_at("current.version") == 2
    expect wording_of(meeting) == ["Jo Lee came.", "Jo Lee left."]
  })
}

test "a text or a list may reach its limit, and not pass it" {
  with_server(() => {
    ayes = seat_council().ayes()
    meeting = drafted_meeting("2026-01-05")
    (extra, status) = each((0, 201), (1, 400))
    name = "n".repeat(400 + extra)
    terms = List.filled(100 + extra, `{"from":"2030-01-01"}`).join(",")
    long_motion =
      json.object().put("type", "motion").put("text", "m".repeat(4_000 + extra)).finish()
    titled = json.object().put("date", "2026-02-02").put("title", name).finish()

    expect clerk().post("/members", member_json(name, "[]")).status() == status
    expect clerk().post("/members", member_json("Di", "[{terms}]")).status() == status
    expect clerk().post("/meetings", titled).status() == status
    expect vote(meeting, long_motion, ayes).status() == status
    expect revise_draft(meeting, change("replace", 1, ["p".repeat(20_000 + extra)])).status()
      == status

    strike = change("strike", 2)
    padded = strike + " ".repeat(256 * 1024 + extra - strike.size)
    expect revise_draft(meeting, padded).status() == if extra == 0 { 201 } else { 413 }
  })
}

// Takes one set of minutes through every stage, and leaves another in draft. Everyone reads the
// same record, so a "customer" is just another member.
fn set_up_member(name: Str) -> Customer {
  // Each sits in a year of their own, so that their seat doesn't contradict another's votes.
  year = 2000 + clerk().get("/members").int_at("items.size")
  terms = "[\{\"from\":\"{year}-01-01\",\"through\":\"{year}-12-31\"},\{\"from\":\"2026-01-01\"}]"
  member = add_member(name, terms)
  ayes = Roll { in_favor: [member.id] }
  (first, second) = (drafted_meeting("{year}-01-04"), drafted_meeting("{year}-02-01"))
  _ = revise_draft(second, change("insert_after", 3, ["Signed."]))
  _ = revise_draft(second, change("strike", 2))
  expect send_respelling(second, "Signed", "Sealed").status() == 201
  _ = amend(member, second, change("strike", 1))
  _ = vote(first, on_proposal(first, amend(member, first, change("strike", 1))), ayes)
  _ = vote(first, on_approval(first, 2), ayes)
  correction = correct(member, first, change("strike", 2))
  expect vote(second, on_proposal(first, correction), ayes).status() == 201
  lost = vote(second, motion, Roll { against: [member.id] }).text_at("id")
  expect send_rectification(rolls: [(lost, Roll { absent: [member.id] })]).status() == 201
  expect send_rectification(void: [vote(second, motion, ayes).text_at("id")]).status() == 201
  expect send_rectification(seats: [(member.id, terms)]).status() == 201
  expect send_rectification(disputed: [lost]).status() == 201

  Customer {
    people: [member.client],
    staff: [clerk()],
    refused: [
      (
        member.client,
        "POST PUT DELETE /* except /meetings/:meeting/minutes/amendments /meetings/:meeting/minutes/corrections",
      ),
    ],
  }
}

test "only clerks write, apart from proposals, and strangers see nothing" {
  set_time_limit(5m)
  access_test.run(with_server, set_up_member, [:shared("/*")])
}

test "no sequence of requests breaks a rule or gets a 500" (seed: request_search.Seed) {
  set_time_limit(120s)
  request_search.run(with_server, seed, set_up_member)
}
