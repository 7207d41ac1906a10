// Amendments that came too late for the meeting that approved the minutes.
import server/scenarios
import ./council {
  amend, change, clerk, correct, dearer_tea, draft, first_quarter, is_conflict, minutes_of,
  on_approval, on_proposal, Quarter, reread, restart, set_clock, shown_vote, status_of, vote,
  with_server,
}

with scenarios

test "a late amendment lapses in the approval that names it, and may return as a correction" {
  with_server(() => {
    Quarter { council, january, february, march } = first_quarter()
    late = amend(council.ann, january, dearer_tea())
    expect is_conflict(
      vote(february, on_approval(january, 1), council.all_for()),
      "amendments_open",
    )

    subject = on_approval(january, 1, [late.text_at("id")])
    approval = vote(february, subject, council.all_for())
    expect approval.status() == 201 and approval.json_at("subject") == subject
    approved = minutes_of(january)
    expect approved.text_at("status") == "approved" and approved.int_at("current.version") == 1
    lapsed = reread(january, late)
    expect lapsed.text_at("status") == "lapsed" and lapsed.text_at("vote") == approval.text_at("id")
    for roll in [council.all_for(), council.all_against()] {
      expect is_conflict(vote(march, on_proposal(january, late), roll), "already_approved")
    }

    correction = correct(council.ann, january, dearer_tea())
    expect correction.text_at("status") == "open"
    expect vote(march, on_proposal(january, correction), council.all_for()).status() == 201
    expect minutes_of(january).text_at("status") == "corrected"
    expect reread(january, late).body == lapsed.body

    restart()
    expect clerk().get("/meetings/{january}/minutes/proposals").json_at("items.0") == lapsed.body
    expect shown_vote(approval.text_at("id")).body == approval.body
  })
}

test "an amendment lapses only if it was sent once the meeting's date had begun somewhere" {
  with_server(() => {
    Quarter { council, january, february, .. } = first_quarter()
    (sent_at, is_late) = each(("2026-02-01T09:59:59Z", false), ("2026-02-01T10:00:00Z", true))
    set_clock(sent_at)
    id = amend(council.ann, january, dearer_tea()).text_at("id")
    set_clock("2026-03-10T12:00:00Z")

    roll = each(council.all_for(), council.all_against())
    approval = vote(february, on_approval(january, 1, [id]), roll)
    expect if is_late { approval.status() == 201 } else { is_conflict(approval, "cannot_lapse") }
    saved = clerk().get("/meetings/{february}/votes").int_at("items.size")
    expect saved == if is_late { 1 } else { 0 }
  })
}

test "an approval names each open amendment once, and a lost one leaves them open" {
  with_server(() => {
    Quarter { council, january, february, .. } = first_quarter()
    tea = amend(council.ann, january, dearer_tea())
    strike = amend(council.bo, january, change("strike", 3))
    (a, b) = (tea.text_at("id"), strike.text_at("id"))
    (ayes, noes) = (council.all_for(), council.all_against())
    expect is_conflict(vote(february, on_approval(january, 1, [a]), ayes), "amendments_open")

    _ = draft(february, ["Opened.", "Closed."])
    elsewhere = amend(council.cy, february, change("strike", 1)).text_at("id")
    for extra in [copy a, "nothing", elsewhere] {
      for roll in [copy ayes, copy noes] {
        refused = vote(february, on_approval(january, 1, [a, extra, b]), roll)
        expect is_conflict(refused, "cannot_lapse")
      }
    }

    both = on_approval(january, 1, [a, b])
    lost = vote(february, both, noes)
    expect lost.status() == 201 and lost.json_at("carried") == "false"
    expect lost.json_at("subject") == both
    expect reread(january, tea).body == tea.body and reread(january, strike).body == strike.body

    expect vote(february, on_proposal(january, strike), noes).status() == 201
    expect is_conflict(vote(february, both, ayes), "cannot_lapse")
    expect vote(february, on_approval(january, 1, [a]), ayes).status() == 201
    expect status_of(january, tea) == "lapsed" and status_of(january, strike) == "rejected"
  })
}

test "an empty list of lapsing amendments is the same as none, and isn't shown" {
  with_server(() => {
    Quarter { council, january, february, .. } = first_quarter()
    subject = each(on_approval(january, 1), on_approval(january, 1, []))
    expect vote(february, subject, council.all_for()).json_at("subject") == on_approval(january, 1)
  })
}
