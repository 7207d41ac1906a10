import json
import server/scenarios
import ./council {
  add_meeting, amend, change, clerk, correct, dearer_tea, draft, drafted_meeting, first_quarter,
  is_conflict, later_opening, minutes_of, motion, move_meeting, on_approval, on_proposal, Quarter,
  revise_draft, seat_council, set_clock, status_of, texts_at, vote, with_server, wording_of,
}
import ./roll { Roll }

with scenarios

test "a vote adopts or rejects an amendment, once" {
  with_server(() => {
    Quarter { council, january, february, .. } = first_quarter()
    lost = amend(council.ann, january, change("strike", 1))
    won = amend(council.bo, january, change("replace", 2, ["Paid $60."]))
    expect vote(february, on_proposal(january, lost), council.tie()).status() == 201
    adoption = vote(february, on_proposal(january, won), council.ayes())

    expect status_of(january, lost) == "rejected" and status_of(january, won) == "adopted"
    expect minutes_of(january).text_at("current.vote") == adoption.text_at("id")
    for decided in [lost, won] {
      again = vote(february, on_proposal(january, decided), council.ayes())
      expect again.text_at("error") == "already_decided"
    }

    undo = revise_draft(january, change("replace", 4, ["Paid $50."]))
    expect undo.text_at("error") == "already_amended"
    expect wording_of(january) == ["Opened.", "Paid $60.", "Closed."]
  })
}

test "an amendment can't overwrite newer wording, but follows a passage that has only moved" {
  with_server(() => {
    Quarter { council, january, february, .. } = first_quarter()
    first = amend(council.ann, january, change("replace", 2, ["Paid $60.", "Took a break."]))
    rival = amend(council.bo, january, change("replace", 2, ["Paid $70."]))
    other = amend(council.cy, january, change("replace", 3, ["Closed at nine."]))
    expect vote(february, on_proposal(january, first), council.ayes()).status() == 201

    refused = vote(february, on_proposal(january, rival), council.ayes())
    expect refused.status() == 409 and refused.text_at("error") == "outdated"
    expect clerk().get("/meetings/{february}/votes").int_at("items.size") == 1
    expect vote(february, on_proposal(january, rival), council.tie()).status() == 201

    expect vote(february, on_proposal(january, other), council.ayes()).status() == 201
    expect wording_of(january) == ["Opened.", "Paid $60.", "Took a break.", "Closed at nine."]
  })
}

test "a meeting can't amend minutes or wording that came after it" {
  with_server(() => {
    council = seat_council()
    (december, january) = (add_meeting("2025-12-01"), drafted_meeting("2026-01-05"))
    first = on_proposal(january, amend(council.ann, january, change("replace", 1, ["Began."])))
    expect vote(december, first, council.ayes()).text_at("error") == "out_of_order"
    expect vote(add_meeting("2026-02-02"), first, council.ayes()).status() == 201
    second = on_proposal(january, amend(council.ann, january, change("strike", 4)))
    expect vote(january, second, council.ayes()).text_at("error") == "out_of_order"

    expect is_conflict(move_meeting(january, "2026-02-16"), "contradicts_vote")
  })
}

test "a final vote approves the current version, once no amendment is open" {
  with_server(() => {
    Quarter { council, january, february, .. } = first_quarter()
    amendment = amend(council.ann, january, change("strike", 1))
    rival = amend(council.bo, january, change("replace", 1, ["Began."]))
    expect vote(february, on_approval(january, 1), council.ayes()).text_at("error")
      == "amendments_open"

    _ = vote(february, on_proposal(january, amendment), council.ayes())
    expect vote(february, on_approval(january, 1), council.ayes()).text_at("error")
      == "version_changed"
    expect vote(february, on_approval(january, 3), council.ayes()).status() == 404
    expect vote(january, on_approval(january, 2), council.ayes()).text_at("error") == "out_of_order"
    expect vote(february, on_approval(january, 2), council.tie()).status() == 201
    expect minutes_of(january).text_at("status") == "draft"

    final = vote(february, on_approval(january, 2), council.ayes())
    approved = minutes_of(january)
    expect approved.text_at("status") == "approved" and approved.int_at("approval.version") == 2
    expect approved.text_at("approval.vote") == final.text_at("id")
    expect status_of(january, rival) == "outdated"
  })
}

test "approved minutes can't be revised, amended or approved again" {
  with_server(() => {
    Quarter { council, january, february, .. } = first_quarter()
    expect vote(february, on_approval(january, 1), council.ayes()).status() == 201
    refused = [
      revise_draft(january, change("strike", 1)),
      amend(council.ann, january, change("strike", 1)),
      vote(february, on_approval(january, 1), council.ayes()),
      vote(february, on_approval(january, 1), council.tie()),
    ]

    expect refused.all(reply => reply.text_at("error") == "already_approved")
    expect wording_of(january) == ["Opened.", "Paid $50.", "Closed."]
  })
}

test "a later meeting corrects approved minutes, and the original stays beside them" {
  with_server(() => {
    Quarter { council, january, february, march } = first_quarter()
    sixty = change("replace", 2, ["Paid $60."])
    expect correct(council.ann, january, sixty).text_at("error") == "not_approved"
    _ = vote(february, on_approval(january, 1), council.ayes())

    correction = on_proposal(january, correct(council.ann, january, sixty))
    rival = on_proposal(january, correct(council.bo, january, change("strike", 2)))
    for meeting in [january, february, add_meeting("2026-02-02")] {
      for roll in [council.ayes(), council.tie()] {
        expect vote(meeting, correction, roll).text_at("error") == "not_a_later_meeting"
      }
    }

    expect minutes_of(january).text_at("status") == "approved"
    expect vote(march, correction, council.ayes()).status() == 201
    expect vote(march, rival, council.ayes()).text_at("error") == "outdated"
    second = on_proposal(january, correct(council.cy, january, change("strike", 3)))
    expect vote(march, second, council.ayes()).status() == 201

    corrected = minutes_of(january)
    expect corrected.text_at("status") == "corrected"
    expect texts_at(corrected, "current") == ["Opened.", "Paid $60."]
    expect texts_at(corrected, "original") == ["Opened.", "Paid $50.", "Closed."]
  })
}

test "the record leads from each change to its proposal, its vote and its meeting" {
  with_server(() => {
    council = seat_council()
    (january, february) = (drafted_meeting("2026-01-05"), drafted_meeting("2026-02-02"))
    _ = amend(council.bo, february, change("strike", 1))  // January's lists leave this out.
    _ = revise_draft(january, change("strike", 1))
    _ = vote(february, on_approval(january, 2), council.ayes())
    proposed = correct(council.ann, january, change("insert_after", 3, ["Signed."]))
    march = add_meeting("2026-03-02")
    adoption = vote(march, on_proposal(january, proposed), council.ayes())
    expect adoption.text_at("meeting") == march and adoption.text_at("date") == "2026-03-02"
    expect adoption.json_at("subject") == on_proposal(january, proposed)

    shown = minutes_of(january)
    expect shown.text_at("approval.date") == "2026-02-02" and shown.int_at("approval.version") == 2
    expect shown.int_at("original.version") == 2 and shown.text_at("original.clerk") == "carol"

    proposals = clerk().get("/meetings/{january}/minutes/proposals")
    expect proposals.int_at("items.size") == 1 and proposals.text_at("items.0.kind") == "correction"
    expect proposals.int_at("items.0.written_against") == 2
    expect proposals.text_at("items.0.vote") == adoption.text_at("id")

    path = "/meetings/{january}/minutes/versions?limit=2"
    rest = clerk().get("{path}&from={clerk().get(path).text_at("next")}")
    expect rest.int_at("items.size") == 1 and rest.int_at("items.0.version") == 3
    expect rest.text_at("items.0.vote") == adoption.text_at("id") and rest.json_at("next") == "null"
  })
}

test "a proposal can't be voted into minutes that it wasn't written for" {
  with_server(() => {
    council = seat_council()
    (january, february) = (drafted_meeting("2026-01-05"), drafted_meeting("2026-02-02"))
    proposed = amend(council.ann, january, change("strike", 1))
    for minutes in [copy february, "nothing"] {
      for roll in [council.ayes(), council.tie()] {
        expect vote(february, on_proposal(minutes, proposed), roll).status() == 404
      }
    }

    expect status_of(january, proposed) == "open" and wording_of(february).size == 3
  })
}

test "an amendment that would empty the minutes holds up approval until it's voted down" {
  with_server(() => {
    Quarter { council, january, february, march } = first_quarter()
    last = on_proposal(january, amend(council.ann, january, change("strike", 3)))
    for passage in [1, 2] { _ = revise_draft(january, change("strike", passage)) }
    expect vote(february, last, council.ayes()).text_at("error") == "bad_length"
    expect vote(february, on_approval(january, 3), council.ayes()).text_at("error")
      == "amendments_open"

    expect vote(march, last, council.tie()).status() == 201
    expect is_conflict(vote(february, on_approval(january, 3), council.ayes()), "out_of_order")
    expect vote(march, on_approval(january, 3), council.ayes()).status() == 201
  })
}

test "however three members vote, readers see that roll, and the result that took effect" {
  set_time_limit(120s)
  with_server(() => {
    council = seat_council()
    meeting = drafted_meeting("2026-01-05")
    for choices in 0..64 {
      var roll = Roll {}
      for at, member in [council.ann.id, council.bo.id, council.cy.id] {
        match choices / 4.pow(at) % 4 {
          0 => roll.in_favor.push(member)
          1 => roll.against.push(member)
          2 => roll.abstaining.push(member)
          else => roll.absent.push(member)
        }
      }

      size_before = minutes_of(meeting).int_at("current.passages.size")
      proposed = amend(council.ann, meeting, change("insert_after", 3, ["More."]))
      id = vote(meeting, on_proposal(meeting, proposed), roll).text_at("id")
      shown = council.bo.client.get("/votes/{id}")
      expect shown.json_at("roll") == json.encode(roll)

      is_carried = roll.absent.size <= 1 and roll.in_favor.size > roll.against.size
      expect shown.json_at("carried") == "{is_carried}"
      expect status_of(meeting, proposed) == if is_carried { "adopted" } else { "rejected" }
      expect (minutes_of(meeting).int_at("current.passages.size") > size_before) == is_carried
    }
  })
}

test "minutes can't be approved at a meeting before the one that rejected an amendment" {
  with_server(() => {
    Quarter { council, january, february, march } = first_quarter()
    tea = amend(council.ann, january, dearer_tea())
    expect vote(march, on_proposal(january, tea), council.all_against()).status() == 201
    expect is_conflict(vote(february, on_approval(january, 1), council.all_for()), "out_of_order")
    expect vote(march, on_approval(january, 1), council.all_for()).status() == 201
  })
}

test "after a lost approval, one at an earlier meeting may be lost but can't carry" {
  with_server(() => {
    Quarter { council, january, february, march } = first_quarter()
    approval = on_approval(january, 1)
    expect vote(march, approval, council.all_against()).status() == 201
    expect is_conflict(vote(february, approval, council.all_for()), "out_of_order")
    expect vote(february, approval, council.all_against()).status() == 201
  })
}

test "later votes on other business don't stop an approval" {
  with_server(() => {
    Quarter { council, january, february, march } = first_quarter()
    _ = draft(february, ["Opened."])
    for subject in [copy motion, on_approval(february, 1)] {
      expect vote(march, subject, council.all_for()).status() == 201
    }

    expect vote(february, on_approval(january, 1), council.all_for()).status() == 201
  })
}

test "amendments to different passages are entered in any order, and approved after both" {
  with_server(() => {
    Quarter { council, january, february, march } = first_quarter()
    (a, b) =
      (amend(council.ann, january, later_opening()), amend(council.bo, january, dearer_tea()))
    expect vote(march, on_proposal(january, b), council.all_for()).status() == 201
    expect minutes_of(january).int_at("current.version") == 2
    expect vote(february, on_proposal(january, a), council.all_for()).status() == 201
    expect minutes_of(january).int_at("current.version") == 3
    expect wording_of(january) == ["Opened at 8.", "Paid $60 for tea.", "Closed."]
    expect status_of(january, a) == "adopted" and status_of(january, b) == "adopted"

    expect is_conflict(vote(february, on_approval(january, 3), council.all_for()), "out_of_order")
    expect vote(march, on_approval(january, 3), council.all_for()).status() == 201
  })
}

test "a meeting can't adopt a change that names a passage which a later one put in" {
  with_server(() => {
    Quarter { council, january, february, march } = first_quarter()
    ayes = council.all_for()
    (a, b) =
      (amend(council.ann, january, later_opening()), amend(council.bo, january, dearer_tea()))
    expect vote(march, on_proposal(january, b), ayes).status() == 201
    expect vote(february, on_proposal(january, a), ayes).status() == 201

    c = amend(council.cy, january, change("replace", 4, ["Paid $70 for tea."]))
    d = amend(council.cy, january, change("insert_after", 4, ["Tea was served."]))
    e = amend(council.cy, january, change("strike", 3))
    for early in [c, d] {
      expect is_conflict(vote(february, on_proposal(january, early), ayes), "out_of_order")
    }

    expect vote(february, on_proposal(january, e), ayes).status() == 201
    expect vote(march, on_proposal(january, c), ayes).status() == 201
    expect minutes_of(january).int_at("current.version") == 5
    expect wording_of(january) == ["Opened at 8.", "Paid $70 for tea."]

    expect status_of(january, d) == "outdated"
    expect is_conflict(vote(february, on_proposal(january, d), ayes), "out_of_order")
    expect is_conflict(vote(march, on_proposal(january, d), ayes), "outdated")
    expect vote(february, on_proposal(january, d), council.all_against()).status() == 201
  })
}

test "a change whose passage a later meeting took out is outdated, and not out of order" {
  with_server(() => {
    Quarter { council, january, february, march } = first_quarter()
    rival = on_proposal(january, amend(council.ann, january, change("strike", 2)))
    b = on_proposal(january, amend(council.bo, january, dearer_tea()))
    expect vote(march, b, council.all_for()).status() == 201
    expect is_conflict(vote(february, rival, council.all_for()), "outdated")
  })
}

test "corrections to different passages are entered in any order, once the minutes are approved" {
  with_server(() => {
    Quarter { council, january, february, march } = first_quarter()
    set_clock("2026-04-10T12:00:00Z")
    april = add_meeting("2026-04-06")
    ayes = council.all_for()
    expect vote(february, on_approval(january, 1), ayes).status() == 201
    a = on_proposal(january, correct(council.ann, january, later_opening()))
    b = on_proposal(january, correct(council.bo, january, dearer_tea()))
    expect vote(april, b, ayes).status() == 201
    expect is_conflict(vote(february, a, ayes), "not_a_later_meeting")
    expect vote(march, a, ayes).status() == 201

    shown = minutes_of(january)
    expect shown.text_at("status") == "corrected" and shown.int_at("current.version") == 3
    expect shown.int_at("original.version") == 1
  })
}
