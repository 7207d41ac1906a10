// The tests of the rules on amendments and corrections. The shared helpers are in state.tests.
import ../wording { Action, Change, PassageText }

test "a proposal quotes the current version" {
  var state = small_council()
  revise(edit state, strike(0))
  fair = Proposal { ..proposal_by("ann"), change: strike(1), version: 2 }
  expect broken_by_proposing(state, january, fair) == ""

  misquoted = each(
    Proposal { ..fair, version: 1 },
    Proposal { ..fair, version: 3 },
    Proposal { ..fair, change: strike(0) },
    Proposal { ..fair, change: Change { ..strike(1), target: Passage { id: 2, text: "Shut." } } },
    Proposal { ..fair, change: Change { ..strike(1), target: Passage { id: 1, text: "Closed." } } },
  )

  rule = "a proposal quotes the current version"
  expect broken_by_proposing(state, january, misquoted) == rule
  expect broken_by_proposing(state, february, fair) == rule
}

const allowance_rule = "a member stores no more than their allowance"

// Before Ann proposes in February, this member has proposed 5,000,000 bytes on this date.
fn broken_after_spending(member_id: Str, date: Date) -> Text {
  text = PassageText.of("w".repeat(20_000)) else panic("that's a passage")
  change = Change { ..sign_off(), wording: List.filled(250, text) }
  var state = small_council()
  large = Proposal { ..proposal_by(member_id), change, proposed_at: date.start_of_day() }
  state.proposals.insert(("other minutes", "large"), large)
  broken_by_proposing(state, january, proposal_by("ann"))
}

test "a member stores no more than their allowance, and can't use another month's" {
  expect broken_after_spending("ann", february) == allowance_rule
  expect broken_after_spending("ann", Date { ..february, day: 28 }) == allowance_rule
  expect broken_after_spending("ann", Date { ..january, day: 31 }) == ""
  expect broken_after_spending("bo", february) == ""

  backdated = Proposal { ..proposal_by("ann"), proposed_at: january.start_of_day() }
  expect broken_by_proposing(small_council(), january, backdated) == allowance_rule
}

const stage_rule = "drafts are amended and approved, and approved minutes are corrected"

test "a correction is proposed only on approved minutes, and an amendment only on a draft" {
  (draft, approved) = (small_council(), approved_council(:correction))
  correction = Proposal { ..proposal_by("ann"), kind: :correction }
  expect broken_by_proposing(approved, january, correction) == ""
  expect broken_by_proposing(draft, january, correction) == stage_rule
  expect broken_by_proposing(approved, january, proposal_by("ann")) == stage_rule
}

test "a correction isn't adopted on a draft" {
  var state = small_council()
  state.proposals.put(("{january}", "strike"), Proposal { ..proposal_by("ann"), kind: :correction })
  broken = broken_by(state, "carol", after => {
    vote_on_strike(edit after, february, ayes())
    adopt(edit after, february, strike(0))
  })

  expect broken == stage_rule
}

test "even a lost vote has a subject that exists, and that suits the minutes" {
  approved = approved_council(:amendment)
  var unproposed = small_council()
  unproposed.proposals.remove(("{january}", "strike"))
  for state in [copy approved, copy unproposed] {
    expect broken_by(state, "carol", after => vote_on_strike(edit after, february, noes()))
      == stage_rule
  }

  for (state, version) in [(approved, 1), (unproposed, 2)] {
    expect broken_by(
      state,
      "carol",
      after => vote_to_approve(edit after, february, version, noes()),
    ) == stage_rule
  }
}

test "approval waits for open amendments, but not for outdated ones or those on other minutes" {
  expect broken_by_clerk(state => approve(edit state, january, 1))
    == "approval waits for open amendments"

  var state = small_council()
  revise(edit state, strike(0))
  state.save_version("{february}", first_draft())
  state.proposals.insert(("{february}", "other"), Proposal {
    ..proposal_by("ann"),
    change: strike(1),
  })

  expect broken_by(state, "carol", after => approve(edit after, january, 2)) == ""
}

// The proposal "strike" was sent at this time, and February's final vote names these as lapsing.
fn broken_by_lapsing(take state: State, sent_at: Moment, lapsing: [Text], roll: Roll) -> Text {
  _ = state.proposals.update(("{january}", "strike"), proposal => {
    proposal.proposed_at = sent_at
  })

  version = minutes_in(state).current.number
  subject = Subject.approval(VersionRef { minutes_of: "{january}", version, lapsing })
  broken_by(state, "carol", after => {
    after.votes.insert("final {february}", vote_on(february, subject, roll))
    if roll.carries() { mark_approved(edit after, february, version) }
  })
}

test "an amendment that isn't named still holds up approval" {
  var state = small_council()
  state.proposals.insert(("{january}", "other"), proposal_by("ann"))
  expect broken_by_lapsing(state, february.start_of_day(), ["strike"], ayes())
    == "approval waits for open amendments"
}

test "only a vote outdates an amendment" {
  action = each(Action.all)
  change = Change { ..strike(0), action, wording: if action is :strike { [] } else { ["Opened."] } }
  expect broken_by_clerk(state => revise(edit state, change))
    == if action is :replace | :strike { "only a vote outdates an amendment" } else { "" }

  var rejected = small_council()
  vote_on_strike(edit rejected, january, noes())
  expect broken_by(rejected, "carol", after => revise(edit after, change)) == ""
  expect broken_by_clerk(state => revise(edit state, strike(1))) == ""
}

test "only a late, open amendment lapses, even in a vote that's lost" {
  (began, roll) = (february.start_of_day() - 14h, each(ayes(), noes()))
  rule = "only a late, open amendment lapses"
  expect broken_by_lapsing(small_council(), began, ["strike"], roll) == ""
  expect broken_by_lapsing(small_council(), began - 1us, ["strike"], roll) == rule
  expect broken_by_lapsing(small_council(), began, ["strike", "strike"], roll) == rule
  expect broken_by_lapsing(small_council(), began, ["strike", "nothing"], roll) == rule

  var rejected = small_council(), outdated = small_council()
  vote_on_strike(edit rejected, january, noes())
  revise(edit outdated, strike(0))
  for state in [rejected, outdated] {
    expect broken_by_lapsing(copy state, began, ["strike"], roll) == rule
  }
}
