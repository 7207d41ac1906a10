// The tests of the rules on minutes. The shared helpers are in state.tests.
import ../minutes { with_approval, with_wording }
import ../vote { ProposalRef }
import ../wording { PassageText }

test "every version is stored" {
  rule = "every version is stored"
  expect broken_by_clerk(state => state.save_version("{february}", first_draft())) == ""
  expect broken_by_clerk(state => state.minutes.insert("{february}", first_draft())) == rule
  expect broken_by_clerk(state => state.minutes.remove("{january}")) == rule
}

test "each version follows the one before" {
  var state = small_council()
  revise(edit state, sign_off())
  minutes = minutes_in(state)
  (first, second) = (first_draft().current, minutes.current)
  third = Version { ..second, number: 3 }
  broken = broken_by(state, "carol", after => match each(0..7) {
    0 => after.save_version("{january}", with_wording(minutes, Version { ..second, number: 4 }, 3))
    1 => after.minutes.put("{january}", with_wording(minutes, first, 3))
    2 => after.save_version("{february}", minutes)  // A first draft that's numbered 2.

    // These store a version that's never current.
    3 => after.versions.insert(("{january}", 3), third)
    4 => after.versions.insert(("{january}", 3), second)
    5 => after.versions.insert(("{february}", 1), first)
    else => {
      revise(edit after, strike(0))
      after.versions.insert(("{january}", 4), Version { ..second, number: 4 })
    }
  })

  expect broken == "each version follows the one before"
}

test "amended wording changes only as a vote decided" {
  rule = "amended wording changes only as a vote decided"
  expect broken_by_adoption(ayes(), strike(0)) == ""
  expect broken_by_adoption(ayes(), strike(1)) == rule
  expect broken_by_adoption(none, strike(0)) == rule
  expect broken_by_adoption(noes(), strike(0)) == rule
}

test "an adoption can't cite an earlier vote, another date or a vote on other minutes" {
  rule = "amended wording changes only as a vote decided"
  var state = small_council()
  state.save_version("{february}", first_draft())
  state.proposals.insert(("{february}", "strike"), proposal_by("ann"))
  broken = broken_by(state, "carol", after => {
    (minutes_of, date) = each((january, january), (february, february))
    subject = Subject.proposal(ProposalRef { minutes_of: "{minutes_of}", id: "strike" })
    after.votes.insert("strike", vote_on(date, subject, ayes()))
    adopt(edit after, february, strike(0))
  })

  expect broken == rule
  vote_on_strike(edit state, february, ayes())
  expect broken_by(state, "carol", after => adopt(edit after, february, strike(0))) == rule
}

test "a clerk can't revise minutes once an amendment is adopted" {
  var state = small_council()
  expect broken_by(state, "carol", after => revise(edit after, sign_off())) == ""
  vote_on_strike(edit state, february, ayes())
  adopt(edit state, february, strike(0))
  expect broken_by(state, "carol", after => revise(edit after, sign_off()))
    == "amended wording changes only as a vote decided"
}

test "only a vote that carries approves minutes" {
  rule = "only a vote that carries approves minutes"
  var ready = small_council()
  vote_on_strike(edit ready, january, noes())
  expect broken_by(ready, "carol", after => approve(edit after, january, 1)) == ""
  expect broken_by_clerk(state => mark_approved(edit state, january, 1)) == rule
  expect broken_by_clerk(state => approve(edit state, january, 1, Roll { absent: ["ann"] })) == rule
}

test "only the current version is approved, and only by a vote that names it" {
  var state = small_council()
  revise(edit state, strike(0))
  expect broken_by(state, "carol", after => approve(edit after, january, 2)) == ""

  broken = broken_by(state, "carol", after => match each(0..3) {
    0 => approve(edit after, january, 1)
    1 => {
      vote_to_approve(edit after, january, 1, ayes())
      mark_approved(edit after, january, 2)
    }
    else => {
      revise(edit after, sign_off())
      approve(edit after, january, 3)
    }
  })

  expect broken == "only a vote that carries approves minutes"
}

// `Minutes.adopt` would refuse a bad correction, so this amends a draft, and then puts the approval
// back.
fn broken_by_correction(kind: Kind, date: Date) -> Text {
  broken_by(approved_council(kind), "carol", state => {
    approval = minutes_in(state).approval
    state.minutes.put("{january}", first_draft())
    vote_on_strike(edit state, date, ayes())
    adopt(edit state, date, strike(0))
    state.minutes.put("{january}", with_approval(minutes_in(state), approval))
  })
}

test "only a later correction changes approved minutes" {
  rule = "only a later correction changes approved minutes"
  expect broken_by_correction(:correction, february) == ""
  expect broken_by_correction(:correction, january) == rule
  expect broken_by_correction(:amendment, february) == rule
}

test "an approval is never removed or replaced, and a clerk can't revise past it" {
  state = approved_council(:correction)
  reopened = with_approval(minutes_in(state), none)
  expect broken_by(state, "carol", after => after.minutes.put("{january}", reopened))
    == "only a vote that carries approves minutes"

  rule = "only a later correction changes approved minutes"
  expect broken_by(state, "carol", after => approve(edit after, february, 1)) == rule
  expect broken_by(state, "carol", after => revise(edit after, sign_off())) == rule
}

// January's draft has had its passage 2 struck. A clerk then saves these passages.
fn broken_by_passages(passages: [(Int, PassageText)], last_id: Int) -> Text {
  var state = small_council()
  state.proposals.remove(("{january}", "strike"))
  revise(edit state, strike(1))
  minutes = minutes_in(state)
  version = Version {
    ..minutes.current,
    number: 3,
    passages: passages.map(((id, text)) => Passage { id, text }),
  }

  broken_by(state, "carol", after => {
    after.save_version("{january}", with_wording(minutes, version, last_id))
  })
}

test broken_by_passages {
  [(1, "Opened."), (3, "Closed.")], 3 => ""
  [(1, "Opened."), (2, "Closed.")], 2 => "a passage's id is never used again"
  [(1, "Reworded.")], 2               => "a passage's id is never used again"
  [(1, "Opened."), (3, "Closed.")], 2 => "a passage's id is never used again"
  [(1, "Opened.")], 1                 => "a passage's id is never used again"
  [(3, "Opened."), (3, "Closed.")], 3 => "no two passages share an id"
  [(1, "Opened."), (1, "Opened.")], 2 => "no two passages share an id"
}

test "the last id can't go back by itself, or start behind a first draft" {
  rule = "a passage's id is never used again"
  behind = with_wording(first_draft(), first_draft().current, 1)
  expect broken_by_clerk(state => state.minutes.put("{january}", behind)) == rule
  expect broken_by_clerk(state => state.save_version("{february}", behind)) == rule
}
