// The tests of the rules that span the tables. The shared helpers are in state.tests.
import ./seats { Term }
import ./vote { Motion }

test "only a clerk keeps the record" {
  broken = broken_by(small_council(), "ann", state => match each(0..6) {
    0 => state.members.insert("bo", seated_from(february))
    1 => state.token_hashes.put("ann", "hash")
    2 => state.meetings.insert("extra", Meeting { date: february, title: "M" })
    3 => state.save_version("{february}", first_draft())
    4 => state.rectifications.insert("r", by_carol())
    else => state.votes.insert("second", motion_on(february, ayes()))
  })

  expect broken == "only a clerk keeps the record"
}

fn broken_by_proposal(user: Str, author: Str) -> Text {
  broken_by(small_council(), user, state => {
    state.proposals.insert(("{january}", "new"), proposal_by(author))
  })
}

test "only a seated member proposes" {
  expect broken_by_proposal("ann", "ann") == ""
  for (user, author) in [("bo", "bo"), ("ann", "bo"), ("carol", "ann")] {
    expect broken_by_proposal(user, author) == "only a seated member proposes"
  }
}

test "a member whose term has ended doesn't propose" {
  var state = small_council()
  state.members.put("ann", Member {
    name: "Ann",
    terms: [Term { from: january, through: january }],
  })

  expect broken_by_proposing(state, january, proposal_by("ann")) == "only a seated member proposes"
}

test "what was recorded is never changed" {
  rule = "what was recorded is never changed"
  expect broken_by_clerk(state => state.votes.remove("first")) == rule
  reversed = motion_on(january, noes())
  expect broken_by_clerk(state => state.votes.put("first", reversed)) == rule
  expect broken_by_clerk(state => state.versions.remove(("{january}", 1))) == rule
  expect broken_by_clerk(state => state.proposals.remove(("{january}", "strike"))) == rule
  backdated = Version { ..first_draft().current, saved_at: january.start_of_day() }
  expect broken_by_clerk(state => state.versions.put(("{january}", 1), backdated)) == rule
  reworded = Proposal { ..proposal_by("ann"), change: strike(1) }
  expect broken_by(small_council(), "ann", state => {
    state.proposals.put(("{january}", "strike"), reworded)
  }) == rule
}

test "not even a rectification changes a vote's outcome or its other fields" {
  expect broken_by_rectifying(_ => {}) == ""
  broken = broken_by_rectifying(state => edit_vote(edit state, "strike", vote => match each(0..6) {
    0 => vote.roll = ayes()
    1 => vote.meeting_id = "{january}"
    2 => vote.date = january
    3 => vote.subject = :motion(Motion { text: "Rise" })
    4 => vote.entered_by = "dave"
    else => vote.entered_at = february.start_of_day()
  }))

  expect broken == "what was recorded is never changed"
}

test "a rectification is never edited or removed" {
  var state = council_after_rejection()
  mark_away(edit state)
  rule = "what was recorded is never changed"
  expect broken_by(state, "carol", after => after.rectifications.remove("r")) == rule
  expect broken_by(state, "carol", after => after.rectifications.put("r", by_carol())) == rule
}
