// The tests of the rules on votes. The shared helpers are in state.tests.
import ../wording { Change }

test "a vote counts each seated member once" {
  expect broken_by_clerk(state => state.votes.insert("second", motion_on(february, ayes()))) == ""

  bad_vote = each(
    motion_on(february, Roll {}),
    motion_on(february, Roll { in_favor: ["ann"], absent: ["ann"] }),
    Vote { ..motion_on(february, ayes()), date: january },
  )

  broken = broken_by_clerk(state => state.votes.insert("second", bad_vote))
  expect broken == "a vote counts each seated member once"
}

test "the seats and the meeting behind a vote stay fixed" {
  broken = broken_by_clerk(state => match each(0..4) {
    0 => state.members.put("ann", seated_from(february))
    1 => state.members.remove("ann")
    2 => state.members.insert("bo", seated_from(january))
    else => state.meetings.put("{january}", Meeting { date: february, title: "M" })
  })

  expect broken == "the seats and the meeting behind a vote stay fixed"
  expect broken_by_clerk(state => state.members.insert("bo", seated_from(february))) == ""
}

test "a meeting stays fixed when the only votes are on its minutes" {
  moved = Meeting { date: february, title: "Moved", formerly: [replaced_by_carol(january, "M")] }
  var state = small_council()
  state.votes.remove("first")
  expect broken_by(state, "carol", after => after.meetings.put("{january}", moved)) == ""

  match each(0..2) {
    0 => vote_on_strike(edit state, february, noes())
    else => vote_to_approve(edit state, february, 1, noes())
  }

  rule = "the seats and the meeting behind a vote stay fixed"
  expect broken_by(state, "carol", after => after.meetings.put("{january}", moved)) == rule
  expect broken_by(state, "carol", after => after.meetings.remove("{january}")) == rule
}

fn ann_joined_late() -> SeatChange {
  SeatChange { member: "ann", terms: seated_from(february).terms, was: seated_from(january).terms }
}

// Seats Ann from February, with a rectification that lists these, and may void January's vote.
fn broken_by_reseating(changes: [SeatChange], voids_vote: Bool) -> Text {
  broken_by_clerk(state => {
    state.members.put("ann", seated_from(february))
    state.rectifications.insert("s", Rectification { ..by_carol(), seats: changes })
    if voids_vote { mark_void(edit state, "first") }
  })
}

test "seats change across a vote only by a rectification that shows how, and mends the vote" {
  fair = ann_joined_late()
  expect broken_by_reseating([fair], voids_vote: true) == ""
  rule = "the seats and the meeting behind a vote stay fixed"
  expect broken_by_reseating([fair], voids_vote: false) == rule
  expect broken_by_reseating([], voids_vote: true) == rule
  for untrue in [SeatChange { ..fair, terms: [] }, SeatChange { ..fair, was: [] }] {
    expect broken_by_reseating([untrue], voids_vote: true) == "a rectification says what was done"
  }
}

test "a vote that carries takes effect" {
  expect broken_by_adoption(ayes(), none) == "a vote that carries takes effect"
  expect broken_by_adoption(noes(), none) == ""
  expect broken_by_clerk(state => vote_to_approve(edit state, january, 1, ayes()))
    == "a vote that carries takes effect"
  expect broken_by_clerk(state => vote_to_approve(edit state, january, 1, noes())) == ""
}

const order_rule = "a vote is dated after what it acts on"

test "no meeting votes on the minutes of a later one" {
  var state = small_council()
  state.save_version("{february}", first_draft())
  subject = Subject.approval(VersionRef { minutes_of: "{february}", version: 1 })
  for (date, rule) in [(january, order_rule), (february, "")] {
    expect broken_by(state, "carol", after => {
      after.votes.insert("second", vote_on(date, subject, noes()))
    }) == rule
  }
}

test "a vote that carries isn't dated before the wording that it acts on" {
  var state = small_council()
  vote_on_strike(edit state, february, ayes())
  adopt(edit state, february, strike(0))
  expect broken_by(state, "carol", after => approve(edit after, february, 2)) == ""
  expect broken_by(state, "carol", after => approve(edit after, january, 2)) == order_rule
  expect broken_by(state, "carol", after => vote_to_approve(edit after, january, 2, noes())) == ""
}

test "an adoption isn't dated before the vote that put in its passage, but may be before others" {
  var state = small_council()
  vote_on_strike(edit state, february, ayes())
  adopt(edit state, february, sign_off())
  (at, date, rule) = each((2, january, order_rule), (2, february, ""), (0, january, ""))
  change = Change { ..strike(0), target: minutes_in(state).current.passages[at] }
  state.votes.remove("strike")
  state.proposals.put(("{january}", "strike"), Proposal {
    ..proposal_by("ann"),
    change,
    version: 2,
  })

  expect broken_by(state, "carol", after => {
    vote_on_strike(edit after, date, ayes())
    adopt(edit after, date, change)
  }) == rule
}

test "a correction isn't even voted down until a later meeting" {
  state = approved_council(:correction)
  for (date, rule) in [(january, order_rule), (february, "")] {
    expect broken_by(state, "carol", after => vote_on_strike(edit after, date, noes())) == rule
  }
}

test "the final vote is the last on a draft" {
  var state = small_council()
  match each(0..2) {
    0 => vote_on_strike(edit state, february, noes())
    else => {
      vote_on_strike(edit state, january, noes())
      state.votes.insert(
        "lost",
        vote_on(february, :approval(VersionRef { minutes_of: "{january}", version: 1 }), noes()),
      )
    }
  }

  expect broken_by(state, "carol", after => approve(edit after, january, 1))
    == "the final vote is the last on a draft"
  expect broken_by(state, "carol", after => approve(edit after, february, 1)) == ""
  expect broken_by(state, "carol", after => vote_to_approve(edit after, january, 1, noes())) == ""
}

test "a vote isn't entered before its day" {
  tomorrow = Date { ..february, day: 2 }
  broken = broken_by_clerk(state => {
    state.meetings.insert("{tomorrow}", Meeting { date: tomorrow, title: "M" })
    state.votes.insert("second", motion_on(tomorrow, ayes()))
  })

  expect broken == "a vote isn't entered before its day"
}
