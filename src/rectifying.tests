import json
import server/scenarios { Reply, wait }
import ./council {
  add_member, amend, blames, change, clerk, correct, Council, Councillor, dearer_tea, first_quarter,
  is_conflict, member_json, minutes_of, motion, move_meeting, on_approval, on_proposal, Quarter,
  rectification_json, reread, restart, revise_draft, send_rectification, set_terms, shown_vote,
  since_2024, status_of, vote, with_server,
}
import ./roll { Roll }

with scenarios

// Di and Ed sit too, so that one member's vote can change while the outcome doesn't.
fn quarter_of_five() -> Quarter {
  var quarter = first_quarter()
  quarter.council.others = [add_member("Di"), add_member("Ed")]
  quarter
}

fn Council.ed(self) -> Councillor { @others[1] }

fn rectification_count() -> Int { clerk().get("/rectifications").int_at("items.size") }
fn give_roll(vote_id: Text, roll: Roll) -> Reply { send_rectification(rolls: [(vote_id, roll)]) }

test "a vote on approved minutes gets its true roll, and each earlier one stays readable" {
  with_server(() => {
    Quarter { council, january, february, .. } = quarter_of_five()
    tea = amend(council.ann, january, dearer_tea())
    v = council.enter(february, on_proposal(january, tea), "yyyyy")
    _ = council.enter(february, on_approval(january, 2), "yyyyy")
    (entered, adopted, approved) = (shown_vote(v), reread(january, tea), minutes_of(january))
    expect entered.json_at("void") == "false" and entered.json_at("rectifications") == "[]"
    expect adopted.text_at("status") == "adopted" and adopted.text_at("vote") == v
    expect approved.text_at("status") == "approved"

    wait(1h)
    first = give_roll(v, council.roll("yyyyn"))
    expect first.status() == 201 and first.text_at("clerk") == "carol"
    expect first.text_at("reason") == "Misheard"
      and first.text_at("at").starts_with("2026-03-10T13:")
    expect first.text_at("rolls.0.vote") == v and first.json_at("void") == "[]"
    expect first.json_at("seats") == "[]"
    expect first.json_at("rolls.0.roll") == json.encode(council.roll("yyyyn"))
    expect first.json_at("rolls.0.was") == json.encode(council.roll("yyyyy"))
    expect shown_vote(v).json_at("roll") == first.json_at("rolls.0.roll")
    expect shown_vote(v).json_at("rectifications") == json.encode([first.text_at("id")])

    var reordered = council.roll("yyyyn")
    reordered.in_favor.reverse()
    expect blames(give_roll(v, reordered), "no_change", v)
    second = give_roll(v, council.roll("yyyy?"))
    expect second.json_at("rolls.0.was") == json.encode(council.roll("yyyyn"))

    if each(false, true) { restart() }

    rectified = shown_vote(v)
    expect rectified.json_at("roll") == json.encode(council.roll("yyyy?"))
    expect rectified.json_at("rectifications")
      == json.encode([first.text_at("id"), second.text_at("id")])
    for field in ["meeting", "date", "subject", "carried", "entered_by", "entered_at", "void"] {
      expect rectified.json_at(field) == entered.json_at(field)
    }

    expect clerk().get("/meetings/{february}/votes").json_at("items.0") == rectified.body
    for at, made in [first, second] {
      expect clerk().get("/rectifications").text_at("items.{at}.id") == made.text_at("id")
      expect clerk().get("/rectifications/{made.text_at("id")}").body == made.body
    }

    expect reread(january, tea).body == adopted.body and minutes_of(january).body == approved.body
    expect clerk().get("/meetings/{january}/minutes/versions").int_at("items.size") == 2
  })
}

test "a true roll has to add up and keep the outcome, or nothing is saved" {
  with_server(() => {
    Quarter { council, january, february, .. } = quarter_of_five()
    v = council.enter(
      february,
      on_proposal(january, amend(council.ann, january, dearer_tea())),
      "yyyyy",
    )
    lost = council.enter(february, motion, "yynn?")
    entered = shown_vote(v)
    for marks in ["yynn?", "yy---"] {
      expect blames(give_roll(v, council.roll(marks)), "outcome_changed", v)
    }

    ed = council.ed().id
    miscounts = [
      (council.roll("yyyy"), "not_counted", ed),
      (Roll { ..council.roll("yyyyy"), absent: [ed] }, "counted_twice", ed),
      (Roll { ..council.roll("yyyyy"), absent: ["nobody"] }, "not_seated", "nobody"),
    ]

    for (roll, code, member) in miscounts {
      refused = give_roll(v, roll)
      expect refused.status() == 422 and refused.text_at("error") == code
      expect refused.text_at("member") == member and refused.text_at("vote") == v
    }

    half_right =
      send_rectification(rolls: [(v, council.roll("yyyyn")), (lost, council.roll("yynny"))])
    expect blames(half_right, "outcome_changed", lost)
    expect give_roll("nothing", council.roll("yyyyn")).status() == 404
    expect rectification_count() == 0 and shown_vote(v).body == entered.body
  })
}

test "members page through rectifications, oldest first and without their lists" {
  with_server(() => {
    Quarter { council, february, .. } = quarter_of_five()
    m = council.enter(february, motion, "yyyyy")
    made = ["yyyyn", "yyyny", "yyyyy"].map(marks => give_roll(m, council.roll(marks)))
    var from = ""
    for at, full in made {
      page = council.ann.client.get("/rectifications?limit=1&from={from}")
      var expected = json.object()
      for field in ["id", "reason", "clerk", "at"] {
        expected = expected.put(field, full.text_at(field))
      }

      expect page.json_at("items") == "[{expected.finish()}]"
      if at < 2 { from = page.text_at("next") } else { expect page.json_at("next") == "null" }
    }
  })
}

test "a reason and a body may reach their limits, and not pass them" {
  with_server(() => {
    Quarter { council, february, .. } = quarter_of_five()
    m = council.enter(february, motion, "yyyyy")
    extra = each(0, 1)
    wordy =
      rectification_json(rolls: [(m, council.roll("yyyyn"))], reason: "r".repeat(4_000 + extra))
    expect clerk().post("/rectifications", wordy).status() == if extra == 0 { 201 } else { 400 }

    body = rectification_json(rolls: [(m, council.roll("yyyy?"))])
    padded = body + " ".repeat(8_000_000 + extra - body.size)
    expect clerk().post("/rectifications", padded).status() == if extra == 0 { 201 } else { 413 }
  })
}

fn void_vote(id: Text) -> Reply { send_rectification(void: [id]) }

test "a vote that changed or approved minutes can't be voided" {
  with_server(() => {
    Quarter { council, january, february, .. } = quarter_of_five()
    proposed = amend(council.ann, january, each(dearer_tea(), change("insert_after", 2, ["Ate."])))
    v = council.enter(february, on_proposal(january, proposed), "yyyyy")
    expect blames(void_vote(v), "cannot_void", v)
    approval = council.enter(february, on_approval(january, 2), "yyyyy")
    expect blames(void_vote(approval), "cannot_void", approval)
    expect rectification_count() == 0
  })
}

test "once its rejection is void, an amendment is open again and can get its true vote" {
  with_server(() => {
    Quarter { council, january, february, .. } = quarter_of_five()
    tea = amend(council.ann, january, dearer_tea())
    v = council.enter(february, on_proposal(january, tea), "nnnnn")
    made = void_vote(v)
    expect made.status() == 201 and made.json_at("void") == json.encode([v])
    expect status_of(january, tea) == "open" and reread(january, tea).body == tea.body
    ayes = council.roll("yyyyy")
    expect is_conflict(vote(february, on_approval(january, 1), ayes), "amendments_open")
    expect is_conflict(revise_draft(january, change("strike", 2)), "amendments_open")

    w = council.enter(february, on_proposal(january, tea), "yyyyy")
    restart()
    expect minutes_of(january).int_at("current.version") == 2
    expect status_of(january, tea) == "adopted" and reread(january, tea).text_at("vote") == w
    expect is_conflict(vote(february, on_proposal(january, tea), ayes), "already_decided")

    listed = clerk().get("/meetings/{february}/votes")
    expect listed.int_at("items.size") == 2
    expect listed.text_at("items.0.id") == v and listed.json_at("items.0.void") == "true"
    expect listed.json_at("items.0.roll") == json.encode(council.roll("nnnnn"))
    expect listed.json_at("items.0.rectifications") == json.encode([made.text_at("id")])
    expect listed.text_at("items.1.id") == w and listed.json_at("items.1.void") == "false"
    expect blames(void_vote(v), "already_void", v)
    expect blames(give_roll(v, council.roll("nnnn-")), "already_void", v)
  })
}

test "a rejection can't be voided once its passage is reworded or struck" {
  with_server(() => {
    Quarter { council, january, february, .. } = quarter_of_five()
    tea = amend(council.ann, january, dearer_tea())
    v = council.enter(february, on_proposal(january, tea), "nnnnn")
    revision = each(change("replace", 2, ["Paid for tea."]), change("strike", 2))
    expect revise_draft(january, revision).status() == 201
    expect blames(void_vote(v), "cannot_void", v)
  })
}

test "on approved minutes, a correction's rejection can be voided, and an amendment's can't" {
  with_server(() => {
    Quarter { council, january, february, march } = quarter_of_five()
    tea = amend(council.ann, january, dearer_tea())
    v = council.enter(february, on_proposal(january, tea), "nnnnn")
    lost_approval = council.enter(february, on_approval(january, 1), "nnnnn")
    _ = council.enter(february, on_approval(january, 1), "yyyyy")
    expect blames(void_vote(v), "cannot_void", v)
    expect void_vote(lost_approval).status() == 201

    correction = correct(council.ann, january, dearer_tea())
    expect void_vote(council.enter(march, on_proposal(january, correction), "nnnnn")).status()
      == 201
    expect status_of(january, correction) == "open"
  })
}

test "a late amendment can lapse once its rejection is void" {
  with_server(() => {
    Quarter { council, january, february, march } = quarter_of_five()
    late = amend(council.ann, january, dearer_tea())
    expect void_vote(council.enter(march, on_proposal(january, late), "nnnnn")).status() == 201
    _ = council.enter(february, on_approval(january, 1, [late.text_at("id")]), "yyyyy")
    expect status_of(january, late) == "lapsed"
  })
}

test "a void vote no longer fixes the order of votes, or a meeting" {
  with_server(() => {
    Quarter { council, january, february, march } = quarter_of_five()
    (approval, ayes) = (on_approval(january, 1), council.roll("yyyyy"))
    v = council.enter(march, approval, "nnnnn")
    expect is_conflict(vote(february, approval, ayes), "out_of_order")
    expect is_conflict(move_meeting(march, "2026-03-03"), "contradicts_vote")
    expect void_vote(v).status() == 201
    expect move_meeting(january, "2026-01-06").status() == 200
    expect vote(february, approval, ayes).status() == 201
    expect move_meeting(march, "2026-03-03").status() == 200
    expect shown_vote(v).text_at("date") == "2026-03-02"
  })
}

test "a rectification comes from a clerk, has a reason, and names what exists once each" {
  with_server(() => {
    Quarter { council, february, .. } = quarter_of_five()
    m = council.enter(february, motion, "yyyyy")
    ann = council.ann.client
    true_roll = (m, council.roll("yyyyn"))
    body = json.object().put("reason", "Never moved").put("void", [m]).finish()
    expect ann.post("/rectifications", body).status() == 403
    malformed = [
      rectification_json(void: [m], reason: " "),
      rectification_json(),
      rectification_json(void: [m, m]),
      rectification_json(seats: [(council.ed().id, since_2024), (council.ed().id, since_2024)]),
      rectification_json(rolls: [true_roll, true_roll]),
      rectification_json(rolls: [true_roll], void: [m]),
      rectification_json(disputed: [m, m]),
      rectification_json(rolls: [true_roll], disputed: [m]),
    ]

    for bad in malformed { expect clerk().post("/rectifications", bad).status() == 400 }
    for (count, status) in [(999, 404), (1_000, 400)] {
      unknown = List.filled_by(count, at => "{at}")
      expect send_rectification(rolls: [true_roll], void: unknown).status() == status
      expect send_rectification(void: [m], disputed: unknown).status() == status
    }

    for (count, status) in [(20, 404), (21, 400)] {
      unknown = List.filled_by(count, at => ("{at}", since_2024[..]))
      expect send_rectification(void: [m], seats: unknown).status() == status
    }

    expect send_rectification(void: [m, "nothing"]).status() == 404
    expect shown_vote(m).json_at("void") == "false" and rectification_count() == 0
    made = clerk().post("/rectifications", body)
    expect made.status() == 201 and made.json_at("rolls") == "[]"
    expect ann.get("/rectifications/{made.text_at("id")}").body == made.body
  })
}

test "a rectification may leave out the lists that it doesn't need" {
  with_server(() => {
    Quarter { council, february, .. } = quarter_of_five()
    m = council.enter(february, motion, "yyyyy")
    (list, entry) = each(
      ("rolls", json.object().put("vote", m).put("roll", council.roll("yyyyn")).finish()),
      ("void", json.quote(m)),
      ("disputed", json.quote(m)),
      ("seats", "\{\"member\":\"{council.ed().id}\",\"terms\":{since_2024}}"),
    )

    made = clerk().post("/rectifications", "\{\"reason\":\"Misheard\",\"{list}\":[{entry}]}")
    expect made.status() == 201
    for shown in ["rolls", "void", "disputed", "seats"] {
      expect made.int_at("{shown}.size") == if shown == list { 1 } else { 0 }
    }
  })
}

const through_january = `[{"from":"2024-01-01","through":"2026-01-31"}]`

test "a resignation heard of late is dated truly, along with each vote that it touches" {
  with_server(() => {
    Quarter { council, january, february, march } = quarter_of_five()
    (m, n) = (council.enter(february, motion, "yyyy-"), council.enter(march, motion, "yyyy-"))
    ed = council.ed()
    proposed = amend(ed, january, dearer_tea())
    (m_before, ed_before) = (shown_vote(m), clerk().get("/members/{ed.id}"))
    expect is_conflict(set_terms(ed, through_january), "contradicts_vote")

    rolls = [(m, council.roll("yyyy"))]
    expect blames(
      send_rectification(rolls, seats: [(ed.id, through_january)]),
      "contradicts_vote",
      n,
    )
    expect shown_vote(m).body == m_before.body
    expect clerk().get("/members/{ed.id}").body == ed_before.body

    made = send_rectification(rolls, void: [n], seats: [(ed.id, through_january)])
    expect made.status() == 201 and made.text_at("seats.0.member") == ed.id
    expect made.json_at("seats.0.terms") == through_january
      and made.json_at("seats.0.was") == since_2024
    expect clerk().get("/seats/2026-02-02").int_at("items.size") == 4
    expect shown_vote(n).text_at("roll.absent.0") == ed.id
      and shown_vote(n).json_at("carried") == "true"
    expect vote(march, motion, council.roll("yyyy")).status() == 201

    expect ed.client.get("/members/{ed.id}").body
      == ed_before.body.replace(since_2024, through_january)
    expect reread(january, proposed).body == proposed.body
    expect is_conflict(set_terms(ed, since_2024), "contradicts_vote")
  })
}

test "a member who was left out joins a vote, unless that costs it its quorum" {
  with_server(() => {
    quarter = quarter_of_five()
    var council = copy quarter.council
    m = council.enter(quarter.february, motion, "yyy--")
    fay = add_member("Fay", "[]")
    council.others.push(fay)
    seats: List<(Text, Str)> = [(fay.id, `[{"from":"2026-01-01"}]`)]
    expect blames(send_rectification(seats: seats), "contradicts_vote", m)
    expect send_rectification([(m, council.roll("yyy?-"))], seats: seats).text_at("member")
      == fay.id
    expect blames(
      send_rectification([(m, council.roll("yyy---"))], seats: seats),
      "outcome_changed",
      m,
    )
    expect send_rectification([(m, council.roll("yyy--?"))], seats: seats).status() == 201
  })
}

test "a vote isn't left standing with nobody seated" {
  with_server(() => {
    Quarter { council, february, .. } = quarter_of_five()
    m = council.enter(february, motion, "nnnnn")
    seats = council.members().map(member => (copy member.id, through_january[..]))
    expect blames(send_rectification([(m, Roll {})], seats: seats), "nobody_seated", m)
    expect send_rectification(void: [m], seats: seats).status() == 201
  })
}

test "the routes for members change seats across a void vote" {
  with_server(() => {
    Quarter { council, february, .. } = quarter_of_five()
    expect void_vote(council.enter(february, motion, "yyyyy")).status() == 201
    expect set_terms(council.ed(), through_january).status() == 200
    expect clerk().post("/members", member_json("Fay", since_2024)).status() == 201
  })
}
