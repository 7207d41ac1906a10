import json
import server/scenarios { wait }
import ./council {
  add_meeting, add_member, amend, change, clerk, draft, drafted_meeting, on_proposal, restart,
  revise_draft, seat_council, status_of, vote, with_server, wording_of,
}

with scenarios

test "an amendment quotes its passage, and is outdated once that changes, even if it's changed back" {
  with_server(() => {
    council = seat_council()
    ann = council.ann
    meeting = drafted_meeting("2026-01-05")
    proposed = amend(ann, meeting, change("replace", 2, ["Paid $60."]))
    expect proposed.status() == 201 and proposed.text_at("change.target.text") == "Paid $50."
    expect proposed.text_at("member") == ann.id and proposed.int_at("written_against") == 1
    expect wording_of(meeting) == ["Opened.", "Paid $50.", "Closed."]

    _ = revise_draft(meeting, change("strike", 1))
    expect status_of(meeting, proposed) == "open"
    for rewording in [change("replace", 2, ["Paid $55."]), change("replace", 4, ["Paid $50."])] {
      rival = amend(council.bo, meeting, rewording)
      expect vote(meeting, on_proposal(meeting, rival), council.ayes()).status() == 201
      expect status_of(meeting, proposed) == "outdated"
    }

    expect amend(ann, meeting, change("replace", 2, ["Paid $60."])).text_at("error") == "outdated"
    expect ann.client.get("/meetings/{meeting}/minutes/proposals").int_at("items.size") == 3
  })
}

test "only a member who is seated today may propose" {
  with_server(() => {
    meeting = drafted_meeting("2026-01-05")
    strike = change("strike", 1)
    former = add_member("Ann", `[{"from":"2020-01-01","through":"2026-03-09"}]`)
    elected = add_member("Bo", `[{"from":"2026-03-11"}]`)
    for member in [former, elected] { expect amend(member, meeting, strike).status() == 403 }
    expect clerk().post("/meetings/{meeting}/minutes/amendments", strike).status() == 403

    sitting = add_member("Cy", `[{"from":"2026-03-10","through":"2026-03-10"}]`)
    expect amend(sitting, meeting, strike).status() == 201
    expect amend(sitting, "nothing", strike).status() == 404
  })
}

test "a member may make 200 proposals on one meeting's minutes" {
  with_server(() => {
    (ann, bo) = (add_member("Ann"), add_member("Bo"))
    meeting = drafted_meeting("2026-01-05")
    strike = change("strike", 1)
    for _ in 0..200 { expect amend(ann, meeting, strike).status() == 201 }
    expect amend(ann, meeting, strike).text_at("error") == "too_many_proposals"
    expect amend(bo, meeting, strike).status() == 201
    expect amend(ann, drafted_meeting("2026-02-02"), strike).status() == 201
  })
}

test "a member can't go on storing large proposals by moving to other minutes" {
  with_server(() => {
    ann = add_member("Ann")
    meetings = ["2025-12-01", "2026-01-05", "2026-02-02"].map(date => drafted_meeting(date))

    // The second takes far more room to keep than to send.
    wording: List<Text> = each(List.filled(13, "w".repeat(20_000)), List.filled(4_990, "w"))
    large =
      json.object().put("action", "replace").put("passage", 1).put("wording", wording).finish()
    saved = List.filled_by(24, i => amend(ann, meetings[i % 3], large).status())
    expect saved[0] == 201 and saved[23] == 409
    expect amend(add_member("Bo"), meetings[0], large).status() == 201
  })
}

test "a member may reword the longest minutes, and use all of the allowance but no more, each month" {
  set_time_limit(120s)
  with_server(() => {
    ann = add_member("Ann")
    (longest, short) = (add_meeting("2026-01-05"), drafted_meeting("2026-02-02"))
    (before, after) = ("a".repeat(20_000), "b".repeat(20_000))
    expect draft(longest, List.filled(50, before[..])).status() == 201

    // Each counts its two passages, and 100 bytes for each, so these come to 4,984,800.
    for i in 0..124 {
      expect amend(ann, longest, change("replace", 1 + i % 50, [after])).status() == 201
    }

    restart()
    rest = 5_000_000 - 4_984_800 - "Opened.".size - 200
    too_long = change("replace", 1, ["c".repeat(rest + 1)])
    expect amend(ann, short, too_long).text_at("error") == "over_allowance"
    expect amend(ann, short, change("replace", 1, ["c".repeat(rest)])).status() == 201
    expect clerk().get("/meetings/{short}/minutes/proposals").int_at("items.size") == 1

    wait(24h * 21)  // That's the last day of March.
    expect amend(ann, short, change("strike", 1)).text_at("error") == "over_allowance"
    wait(24h)
    expect amend(ann, short, too_long).status() == 201
  })
}
