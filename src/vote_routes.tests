import server/scenarios { wait }
import ./council {
  add_meeting, add_member, clerk, member_json, motion, move_meeting, seat_council, set_clock,
  set_terms, since_2024, vote, with_server,
}
import ./roll { Roll }

with scenarios

test "a vote is recorded with its roll and its result, and a tie is lost" {
  with_server(() => {
    council = seat_council()
    meeting = add_meeting("2026-02-02")
    won = vote(meeting, motion, council.ayes())
    expect won.status() == 201 and won.json_at("carried") == "true"
    expect vote(meeting, motion, council.tie()).json_at("carried") == "false"

    reader = council.ann.client
    expect reader.get("/votes/{won.text_at("id")}").body == won.body
    listed = reader.get("/meetings/{meeting}/votes")
    expect listed.int_at("items.size") == 2 and listed.text_at("items.0.entered_by") == "carol"
    expect listed.text_at("items.1.roll.for.0") == council.ann.id
    expect reader.post("/meetings/{meeting}/votes", "").status() == 403
  })
}

test "a vote has to count just those who were seated on the day of the meeting" {
  with_server(() => {
    ann = add_member("Ann").id
    left = add_member("Bo", `[{"from":"2020-01-01","through":"2026-02-02"}]`).id
    joined = add_member("Cy", `[{"from":"2026-02-03"}]`).id
    meeting = add_meeting("2026-02-02")
    miscounts = [
      (Roll { in_favor: [ann] }, "not_counted", left),
      (Roll { in_favor: [ann], absent: [ann] }, "counted_twice", ann),
      (Roll { in_favor: [ann, joined] }, "not_seated", joined),
      (Roll { in_favor: [ann, left], abstaining: ["nobody"] }, "not_seated", "nobody"),
    ]

    for (roll, code, member) in miscounts {
      refused = vote(meeting, motion, roll)
      expect refused.status() == 422 and refused.text_at("error") == code
      expect refused.text_at("member") == member
    }

    expect clerk().get("/meetings/{meeting}/votes").int_at("items.size") == 0
    expect vote(meeting, motion, Roll { in_favor: [ann], absent: [left] }).status() == 201
    expect vote(add_meeting("2019-01-01"), motion, Roll {}).text_at("error") == "nobody_seated"
  })
}

test "a vote can't be entered until the day of its meeting has begun somewhere" {
  with_server(() => {
    ayes = seat_council().ayes()
    set_clock("2026-03-10T09:00:00Z")
    tomorrow = add_meeting("2026-03-11")
    expect vote(tomorrow, motion, ayes).text_at("error") == "meeting_not_held"
    wait(1h)
    expect vote(tomorrow, motion, ayes).status() == 201
    expect vote(add_meeting("9999-12-31"), motion, ayes).text_at("error") == "meeting_not_held"
    expect vote("nothing", motion, ayes).status() == 404
  })
}

test "seats and meetings can't be changed so that a recorded vote stops adding up" {
  with_server(() => {
    council = seat_council()
    meeting = add_meeting("2026-02-02")
    expect vote(meeting, motion, council.ayes()).status() == 201

    refusals = [
      set_terms(council.ann, `[{"from":"2020-01-01","through":"2026-02-01"}]`),
      set_terms(council.ann, "[]"),
      clerk().post("/members", member_json("Di", since_2024)),
      move_meeting(meeting, "2019-01-01"),
    ]

    expect refusals.all(reply => reply.text_at("error") == "contradicts_vote")
    expect set_terms(council.ann, `[{"from":"2020-01-01","through":"2026-02-02"}]`).status() == 200
    expect clerk().post("/members", member_json("Di", `[{"from":"2026-02-03"}]`)).status() == 201
  })
}
