// The status, the code and the exact words of each refusal.
import server/scenarios { Reply }
import ./council {
  add_meeting, add_member, amend, change, correct, dearer_tea, draft, first_quarter, motion,
  move_meeting, on_approval, on_proposal, Quarter, revise_draft, send_rectification,
  send_respelling, set_terms, vote, with_server,
}
import ./roll { Roll }

with scenarios

// Expects a body with this code and message, these ids at fault, and nothing else.
fn expect_refusal(reply: Reply, status: Int, code: Str, message: Str, ids: [(Str, Str)] = []) {
  var body = json.object().put("error", code).put("message", message)
  for (name, id) in ids { body = body.put(name, id) }
  expect reply.status() == status and reply.body == body.finish()
}

fn expect_conflict(reply: Reply, code: Str, message: Str) {
  expect_refusal(reply, 409, code, message)
}

test "the refusals of a draft, a revision and a respelling" {
  with_server(() => {
    Quarter { january, february, .. } = first_quarter(["Opened at 7.", "Al {"x".repeat(19_997)}"])
    expect_conflict(
      draft(january, ["Again."]),
      "already_drafted",
      "this meeting already has minutes",
    )
    expect_conflict(
      draft(february, []),
      "bad_length",
      "minutes have 1 to 5,000 passages, and at most 1,000,000 bytes of text",
    )
    expect_conflict(
      revise_draft(january, change("strike", 3)),
      "no_such_passage",
      "these minutes have never had a passage with that id",
    )
    expect_conflict(
      revise_draft(january, change("replace", 1, ["Opened at 7."])),
      "no_change",
      "that's the wording that the passage already has",
    )
    expect_conflict(
      send_respelling(january, "Jones", "Johns"),
      "no_change",
      "nothing in these minutes matches that",
    )
    expect_conflict(
      send_respelling(january, "Al", "Alf"),
      "bad_length",
      "a passage has at most 20,000 bytes of text, and minutes 1,000,000",
    )

    _ = revise_draft(january, change("strike", 2))
    expect_conflict(
      revise_draft(january, change("strike", 2)),
      "outdated",
      "that passage has changed since this was written",
    )
  })
}

test "the refusals at each stage of the minutes" {
  with_server(() => {
    Quarter { council, january, february, .. } = first_quarter()
    (ayes, strike) = (council.all_for(), change("strike", 1))
    expect_conflict(
      correct(council.ann, january, strike),
      "not_approved",
      "these minutes are still a draft, so propose an amendment",
    )

    amendment = on_proposal(january, amend(council.ann, january, dearer_tea()))
    expect_conflict(
      send_respelling(january, "Paid", "Spent"),
      "amendments_open",
      "an amendment to these minutes is still waiting for its vote",
    )
    expect_conflict(
      vote(february, on_approval(january, 1, ["nothing"]), ayes),
      "cannot_lapse",
      "only open amendments sent since that meeting's date began can lapse, once each",
    )

    _ = vote(february, amendment, ayes)
    expect_conflict(
      vote(february, amendment, ayes),
      "already_decided",
      "that proposal has already been voted on",
    )
    expect_conflict(
      revise_draft(january, strike),
      "already_amended",
      "an amendment has been adopted, so only votes can change these minutes",
    )
    expect_conflict(
      vote(february, on_approval(january, 1), ayes),
      "version_changed",
      "that version of the minutes is no longer the current one",
    )

    _ = vote(february, on_approval(january, 2), ayes)
    expect_conflict(
      revise_draft(january, strike),
      "already_approved",
      "these minutes are approved, so only a correction can change them",
    )
    correction = on_proposal(january, correct(council.ann, january, strike))
    expect_conflict(
      vote(february, correction, ayes),
      "not_a_later_meeting",
      "a correction needs a later meeting than the one that approved the minutes",
    )
  })
}

test "the refusals of a member's proposal" {
  with_server(() => {
    Quarter { council, january, .. } = first_quarter()
    strike = change("strike", 1)
    expect_refusal(
      amend(add_member("Di", "[]"), january, strike),
      403,
      "not_seated",
      "only a member who is seated today may propose",
    )

    for _ in 0..200 { _ = amend(council.ann, january, strike) }
    expect_conflict(
      amend(council.ann, january, strike),
      "too_many_proposals",
      "you've made 200 on these minutes",
    )

    text = "w".repeat(20_000)
    large = change("replace", 1, List.filled(13, text[..]))
    for _ in 0..19 { _ = amend(council.bo, january, large) }
    expect_conflict(
      amend(council.bo, january, large),
      "over_allowance",
      "that would take your proposals past this month's allowance of text",
    )
  })
}

// corner_cases.tests has the two messages for an approval that's out of order.
test "the refusals of a vote for its date" {
  with_server(() => {
    Quarter { council, january, february, march } = first_quarter()
    ayes = council.all_for()
    expect_conflict(
      vote(add_meeting("2026-04-06"), motion, ayes),
      "meeting_not_held",
      "that meeting hasn't been held yet",
    )
    expect_conflict(
      vote(add_meeting("2023-12-04"), motion, ayes),
      "nobody_seated",
      "nobody was seated then",
    )

    tea = on_proposal(january, amend(council.ann, january, dearer_tea()))
    expect_conflict(
      vote(add_meeting("2025-12-01"), tea, ayes),
      "out_of_order",
      "those minutes are of a later meeting",
    )

    _ = vote(march, tea, ayes)
    strike = on_proposal(january, amend(council.ann, january, change("strike", 4)))
    expect_conflict(
      vote(february, strike, ayes),
      "out_of_order",
      "a later meeting put in that proposal's passage",
    )
  })
}

test "a miscount names its member, and its vote too if that's recorded" {
  with_server(() => {
    Quarter { council, february, .. } = first_quarter()
    (v, cy, ayes) = (council.enter(february, motion, "yyy"), council.cy.id, council.all_for())
    miscounts = [
      (council.roll("yy"), cy, "not_counted", "this seated member isn't counted"),
      (Roll { ..ayes, absent: [cy] }, cy, "counted_twice", "this member is counted twice"),
      (Roll { ..ayes, absent: ["di"] }, "di", "not_seated", "this member had no seat on that date"),
    ]

    for (roll, member, code, message) in miscounts {
      expect_refusal(vote(february, motion, roll), 422, code, message, [("member", member)])
      rectified = send_rectification(rolls: [(v, roll)])
      expect_refusal(rectified, 422, code, message, [("member", member), ("vote", v)])
    }
  })
}

test "the refusals of a change to what a vote relies on" {
  with_server(() => {
    Quarter { council, february, .. } = first_quarter()
    _ = council.enter(february, motion, "yyy")
    expect_conflict(
      move_meeting(february, "2026-02-03"),
      "contradicts_vote",
      "a recorded vote relies on this meeting",
    )
    expect_conflict(
      set_terms(council.cy, "[]"),
      "contradicts_vote",
      "that would change who was seated for a vote that's already recorded",
    )
  })
}

test "a rectification's refusal names its vote" {
  with_server(() => {
    Quarter { council, january, february, march } = first_quarter()
    v = council.enter(february, motion, "yyy")
    no_seats = council.members().map(member => (copy member.id, "[]"[..]))
    refusals = [
      (
        send_rectification(rolls: [(v, council.all_for())]),
        "no_change",
        "that's the roll that this vote already has",
      ),
      (
        send_rectification(rolls: [(v, council.tie())]),
        "outcome_changed",
        "that roll would change whether this vote carried",
      ),
      (
        send_rectification(rolls: [(v, Roll {})], seats: no_seats),
        "nobody_seated",
        "nobody was seated then",
      ),
      (
        send_rectification(seats: no_seats),
        "contradicts_vote",
        "those seats would leave this vote not adding up",
      ),
    ]

    for (reply, code, message) in refusals {
      expect_refusal(reply, 409, code, message, [("vote", v)])
    }

    _ = send_rectification(void: [v])
    expect_refusal(send_rectification(void: [v]), 409, "already_void", "this vote is void", [
      ("vote", v),
    ])
    approval = council.enter(march, on_approval(january, 1), "yyy")
    expect_refusal(
      send_rectification(void: [approval]),
      409,
      "cannot_void",
      "this vote changed or approved minutes, or its proposal can't be opened again",
      [("vote", approval)],
    )
  })
}
