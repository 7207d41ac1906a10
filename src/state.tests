// These tests break each rule in `State.rules` on purpose. The routes never do, so nothing else
// would notice if a rule were weakened or removed.
import ./minutes { Approval, with_approval, with_wording }
import ./roll { Roll }
import ./seats { Term }
import ./vote { Motion, ProposalRef }
import ./wording { Action, Change, PassageText }

const january = Date { year: 2027, month: 1, day: 4 }
const february = Date { year: 2027, month: 2, day: 1 }

fn seated_from(from: Date) -> Member {
  Member { name: "A member", terms: [Term { from, through: none }] }
}

fn vote_on(date: Date, subject: Subject, roll: Roll) -> Vote {
  Vote {
    meeting_id: "{date}",
    date,
    subject,
    roll,
    entered_by: "carol",
    entered_at: Moment.epoch(),
  }
}

fn motion_on(date: Date, roll: Roll) -> Vote {
  vote_on(date, :motion(Motion { text: "Rise" }), roll)
}

fn ayes() -> Roll { Roll { in_favor: ["ann"] } }
fn noes() -> Roll { Roll { against: ["ann"] } }

fn first_draft() -> Minutes {
  Minutes.draft(["Opened.", "Closed."], "carol", Moment.epoch()) catch _ { panic("that fits") }
}

// Strikes the first draft's passage at this position.
fn strike(at: Size) -> Change {
  Change { action: :strike, target: first_draft().current.passages[at], wording: [] }
}

fn proposal_by(member_id: Str) -> Proposal {
  Proposal {
    kind: :amendment,
    change: strike(0),
    version: 1,
    member_id,
    proposed_at: february.start_of_day(),
  }
}

// Ann is the only member, and has voted in January, whose minutes are in draft. She has proposed
// to strike their first passage. A meeting's id is its date.
fn small_council() -> State {
  var state = State {}
  state.members.insert("ann", seated_from(january))
  for date in [january, february] {
    state.meetings.insert("{date}", Meeting { date, title: "M" })
  }

  state.votes.insert("first", motion_on(january, ayes()))
  state.save_version("{january}", first_draft())
  state.proposals.insert(("{january}", "strike"), proposal_by("ann"))
  state
}

// Returns the name of the first rule that this edit breaks, or "" if it's allowed.
fn broken_by(before: State, user: Str, make_edit: fn(edit State)) -> Text {
  role = if user == "carol" { clerk_role } else { member_role }
  var after = copy before, tx = saved_state.fake_tx(user, february.start_of_day(), role)
  make_edit(edit after)
  saved_state.run_rules(before, after, edit tx)
  if tx.broken_rule is some(broken) { "{broken.text()}" } else { "" }
}

fn broken_by_clerk(make_edit: fn(edit State)) -> Text {
  broken_by(small_council(), "carol", make_edit)
}

test "only a clerk keeps the record" {
  broken = broken_by(small_council(), "ann", state => match each(0..6) {
    0 => state.members.insert("bo", seated_from(february))
    1 => state.token_hashes.put("ann", "hash")
    2 => state.meetings.insert("extra", Meeting { date: february, title: "M" })
    3 => state.save_version("{february}", first_draft())
    4 => state.rectifications.insert("r", by_carol())
    else => state.votes.insert("second", motion_on(february, ayes()))
  })

  expect broken == "only a clerk keeps the record"
}

test "a vote counts each seated member once" {
  expect broken_by_clerk(state => state.votes.insert("second", motion_on(february, ayes()))) == ""

  bad_vote = each(
    motion_on(february, Roll {}),
    motion_on(february, Roll { in_favor: ["ann"], absent: ["ann"] }),
    Vote { ..motion_on(february, ayes()), date: january },
  )

  broken = broken_by_clerk(state => state.votes.insert("second", bad_vote))
  expect broken == "a vote counts each seated member once"
}

test "what was recorded is never changed" {
  rule = "what was recorded is never changed"
  expect broken_by_clerk(state => state.votes.remove("first")) == rule
  reversed = motion_on(january, noes())
  expect broken_by_clerk(state => state.votes.put("first", reversed)) == rule
  expect broken_by_clerk(state => state.versions.remove(("{january}", 1))) == rule
  expect broken_by_clerk(state => state.proposals.remove(("{january}", "strike"))) == rule
  backdated = Version { ..first_draft().current, saved_at: january.start_of_day() }
  expect broken_by_clerk(state => state.versions.put(("{january}", 1), backdated)) == rule
  reworded = Proposal { ..proposal_by("ann"), change: strike(1) }
  expect broken_by(small_council(), "ann", state => {
    state.proposals.put(("{january}", "strike"), reworded)
  }) == rule
}

test "the seats and the meeting behind a vote stay fixed" {
  broken = broken_by_clerk(state => match each(0..4) {
    0 => state.members.put("ann", seated_from(february))
    1 => state.members.remove("ann")
    2 => state.members.insert("bo", seated_from(january))
    else => state.meetings.put("{january}", Meeting { date: february, title: "M" })
  })

  expect broken == "the seats and the meeting behind a vote stay fixed"
  expect broken_by_clerk(state => state.members.insert("bo", seated_from(february))) == ""
}

fn replaced_by_carol(date: Date, title: Name) -> FormerMeeting {
  FormerMeeting { date, title, until: february.start_of_day(), clerk: "carol" }
}

test "a meeting stays fixed when the only votes are on its minutes" {
  moved = Meeting { date: february, title: "Moved", formerly: [replaced_by_carol(january, "M")] }
  var state = small_council()
  state.votes.remove("first")
  expect broken_by(state, "carol", after => after.meetings.put("{january}", moved)) == ""

  match each(0..2) {
    0 => vote_on_strike(edit state, february, noes())
    else => vote_to_approve(edit state, february, 1, noes())
  }

  rule = "the seats and the meeting behind a vote stay fixed"
  expect broken_by(state, "carol", after => after.meetings.put("{january}", moved)) == rule
  expect broken_by(state, "carol", after => after.meetings.remove("{january}")) == rule
}

test "every version is stored" {
  rule = "every version is stored"
  expect broken_by_clerk(state => state.save_version("{february}", first_draft())) == ""
  expect broken_by_clerk(state => state.minutes.insert("{february}", first_draft())) == rule
  expect broken_by_clerk(state => state.minutes.remove("{january}")) == rule
}

fn broken_by_proposal(user: Str, author: Str) -> Text {
  broken_by(small_council(), user, state => {
    state.proposals.insert(("{january}", "new"), proposal_by(author))
  })
}

test "only a seated member proposes" {
  expect broken_by_proposal("ann", "ann") == ""
  for (user, author) in [("bo", "bo"), ("ann", "bo"), ("carol", "ann")] {
    expect broken_by_proposal(user, author) == "only a seated member proposes"
  }
}

test "a member whose term has ended doesn't propose" {
  var state = small_council()
  state.members.put("ann", Member {
    name: "Ann",
    terms: [Term { from: january, through: january }],
  })

  expect broken_by_proposing(state, january, proposal_by("ann")) == "only a seated member proposes"
}

fn minutes_in(state: State) -> Minutes {
  state.minutes.get("{january}") else panic("they're drafted")
}

fn vote_on_strike(edit state: State, date: Date, roll: Roll) {
  subject = Subject.proposal(ProposalRef { minutes_of: "{january}", id: "strike" })
  state.votes.insert("strike", vote_on(date, subject, roll))
}

// Changes January's minutes, and says that the vote "strike" did it.
fn adopt(edit state: State, date: Date, change: Change) {
  var minutes = minutes_in(state)
  proposal = Proposal { ..proposal_by("ann"), change }
  minutes.adopt(proposal, Decision { vote_id: "strike", date }, Moment.epoch()) catch _ {
    panic("it applies")
  }

  state.save_version("{january}", minutes)
}

// Makes a clerk's change to January's minutes, as if they were a draft that nobody had amended.
fn revise(edit state: State, change: Change) {
  minutes = minutes_in(state)
  passages =
    change.applied_to(minutes.current.passages, minutes.last_passage_id) else panic("it applies")
  number = minutes.current.number + 1
  version = Version { ..minutes.current, number, passages, origin: :clerk("carol") }
  last_id = minutes.last_passage_id + change.wording.size
  state.save_version("{january}", with_wording(minutes, version, last_id))
}

fn sign_off() -> Change {
  Change { ..strike(1), action: :insert_after, wording: ["Signed."] }
}

test "each version follows the one before" {
  var state = small_council()
  revise(edit state, sign_off())
  minutes = minutes_in(state)
  (first, second) = (first_draft().current, minutes.current)
  third = Version { ..second, number: 3 }
  broken = broken_by(state, "carol", after => match each(0..7) {
    0 => after.save_version("{january}", with_wording(minutes, Version { ..second, number: 4 }, 3))
    1 => after.minutes.put("{january}", with_wording(minutes, first, 3))
    2 => after.save_version("{february}", minutes)  // A first draft that's numbered 2.

    // These store a version that's never current.
    3 => after.versions.insert(("{january}", 3), third)
    4 => after.versions.insert(("{january}", 3), second)
    5 => after.versions.insert(("{february}", 1), first)
    else => {
      revise(edit after, strike(0))
      after.versions.insert(("{january}", 4), Version { ..second, number: 4 })
    }
  })

  expect broken == "each version follows the one before"
}

fn broken_by_adoption(roll: Roll?, change: Change?) -> Text {
  broken_by_clerk(state => {
    if roll is some(taken) { vote_on_strike(edit state, february, taken) }
    if change is some(made) { adopt(edit state, february, made) }
  })
}

test "amended wording changes only as a vote decided" {
  rule = "amended wording changes only as a vote decided"
  expect broken_by_adoption(ayes(), strike(0)) == ""
  expect broken_by_adoption(ayes(), strike(1)) == rule
  expect broken_by_adoption(none, strike(0)) == rule
  expect broken_by_adoption(noes(), strike(0)) == rule
}

test "an adoption can't cite an earlier vote, another date or a vote on other minutes" {
  rule = "amended wording changes only as a vote decided"
  var state = small_council()
  state.save_version("{february}", first_draft())
  state.proposals.insert(("{february}", "strike"), proposal_by("ann"))
  broken = broken_by(state, "carol", after => {
    (minutes_of, date) = each((january, january), (february, february))
    subject = Subject.proposal(ProposalRef { minutes_of: "{minutes_of}", id: "strike" })
    after.votes.insert("strike", vote_on(date, subject, ayes()))
    adopt(edit after, february, strike(0))
  })

  expect broken == rule
  vote_on_strike(edit state, february, ayes())
  expect broken_by(state, "carol", after => adopt(edit after, february, strike(0))) == rule
}

test "a clerk can't revise minutes once an amendment is adopted" {
  var state = small_council()
  expect broken_by(state, "carol", after => revise(edit after, sign_off())) == ""
  vote_on_strike(edit state, february, ayes())
  adopt(edit state, february, strike(0))
  expect broken_by(state, "carol", after => revise(edit after, sign_off()))
    == "amended wording changes only as a vote decided"
}

test "a vote that carries takes effect" {
  expect broken_by_adoption(ayes(), none) == "a vote that carries takes effect"
  expect broken_by_adoption(noes(), none) == ""
  expect broken_by_clerk(state => vote_to_approve(edit state, january, 1, ayes()))
    == "a vote that carries takes effect"
  expect broken_by_clerk(state => vote_to_approve(edit state, january, 1, noes())) == ""
}

fn vote_to_approve(edit state: State, date: Date, version: Int, roll: Roll) {
  subject = Subject.approval(VersionRef { minutes_of: "{january}", version })
  state.votes.insert("final {date}", vote_on(date, subject, roll))
}

// Says that the final vote of this date approved this version of January's minutes.
fn mark_approved(edit state: State, date: Date, version: Int) {
  approval = Approval { version, decision: Decision { vote_id: "final {date}", date } }
  state.minutes.put("{january}", with_approval(minutes_in(state), approval))
}

fn approve(edit state: State, date: Date, version: Int, roll: Roll = ayes()) {
  vote_to_approve(edit state, date, version, roll)
  mark_approved(edit state, date, version)
}

test "only a vote that carries approves minutes" {
  rule = "only a vote that carries approves minutes"
  var ready = small_council()
  vote_on_strike(edit ready, january, noes())
  expect broken_by(ready, "carol", after => approve(edit after, january, 1)) == ""
  expect broken_by_clerk(state => mark_approved(edit state, january, 1)) == rule
  expect broken_by_clerk(state => approve(edit state, january, 1, Roll { absent: ["ann"] })) == rule
}

test "only the current version is approved, and only by a vote that names it" {
  var state = small_council()
  revise(edit state, strike(0))
  expect broken_by(state, "carol", after => approve(edit after, january, 2)) == ""

  broken = broken_by(state, "carol", after => match each(0..3) {
    0 => approve(edit after, january, 1)
    1 => {
      vote_to_approve(edit after, january, 1, ayes())
      mark_approved(edit after, january, 2)
    }
    else => {
      revise(edit after, sign_off())
      approve(edit after, january, 3)
    }
  })

  expect broken == "only a vote that carries approves minutes"
}

// January's minutes are approved, and the proposal "strike" is of this kind.
fn approved_council(kind: Kind) -> State {
  var state = small_council()
  approve(edit state, january, 1)
  state.proposals.put(("{january}", "strike"), Proposal { ..proposal_by("ann"), kind })
  state
}

// `Minutes.adopt` would refuse a bad correction, so this amends a draft, and then puts the approval
// back.
fn broken_by_correction(kind: Kind, date: Date) -> Text {
  broken_by(approved_council(kind), "carol", state => {
    approval = minutes_in(state).approval
    state.minutes.put("{january}", first_draft())
    vote_on_strike(edit state, date, ayes())
    adopt(edit state, date, strike(0))
    state.minutes.put("{january}", with_approval(minutes_in(state), approval))
  })
}

test "only a later correction changes approved minutes" {
  rule = "only a later correction changes approved minutes"
  expect broken_by_correction(:correction, february) == ""
  expect broken_by_correction(:correction, january) == rule
  expect broken_by_correction(:amendment, february) == rule
}

test "an approval is never removed or replaced, and a clerk can't revise past it" {
  state = approved_council(:correction)
  reopened = with_approval(minutes_in(state), none)
  expect broken_by(state, "carol", after => after.minutes.put("{january}", reopened))
    == "only a vote that carries approves minutes"

  rule = "only a later correction changes approved minutes"
  expect broken_by(state, "carol", after => approve(edit after, february, 1)) == rule
  expect broken_by(state, "carol", after => revise(edit after, sign_off())) == rule
}

// January's draft has had its passage 2 struck. A clerk then saves these passages.
fn broken_by_passages(passages: [(Int, PassageText)], last_id: Int) -> Text {
  var state = small_council()
  state.proposals.remove(("{january}", "strike"))
  revise(edit state, strike(1))
  minutes = minutes_in(state)
  version = Version {
    ..minutes.current,
    number: 3,
    passages: passages.map(((id, text)) => Passage { id, text }),
  }

  broken_by(state, "carol", after => {
    after.save_version("{january}", with_wording(minutes, version, last_id))
  })
}

test broken_by_passages {
  [(1, "Opened."), (3, "Closed.")], 3 => ""
  [(1, "Opened."), (2, "Closed.")], 2 => "a passage's id is never used again"
  [(1, "Reworded.")], 2               => "a passage's id is never used again"
  [(1, "Opened."), (3, "Closed.")], 2 => "a passage's id is never used again"
  [(1, "Opened.")], 1                 => "a passage's id is never used again"
  [(3, "Opened."), (3, "Closed.")], 3 => "no two passages share an id"
  [(1, "Opened."), (1, "Opened.")], 2 => "no two passages share an id"
}

test "the last id can't go back by itself, or start behind a first draft" {
  rule = "a passage's id is never used again"
  behind = with_wording(first_draft(), first_draft().current, 1)
  expect broken_by_clerk(state => state.minutes.put("{january}", behind)) == rule
  expect broken_by_clerk(state => state.save_version("{february}", behind)) == rule
}

fn broken_by_proposing(before: State, date: Date, proposal: Proposal) -> Text {
  broken_by(before, "ann", after => after.proposals.insert(("{date}", "new"), proposal))
}

test "a proposal quotes the current version" {
  var state = small_council()
  revise(edit state, strike(0))
  fair = Proposal { ..proposal_by("ann"), change: strike(1), version: 2 }
  expect broken_by_proposing(state, january, fair) == ""

  misquoted = each(
    Proposal { ..fair, version: 1 },
    Proposal { ..fair, version: 3 },
    Proposal { ..fair, change: strike(0) },
    Proposal { ..fair, change: Change { ..strike(1), target: Passage { id: 2, text: "Shut." } } },
    Proposal { ..fair, change: Change { ..strike(1), target: Passage { id: 1, text: "Closed." } } },
  )

  rule = "a proposal quotes the current version"
  expect broken_by_proposing(state, january, misquoted) == rule
  expect broken_by_proposing(state, february, fair) == rule
}

const stage_rule = "drafts are amended and approved, and approved minutes are corrected"

test "a correction is proposed only on approved minutes, and an amendment only on a draft" {
  (draft, approved) = (small_council(), approved_council(:correction))
  correction = Proposal { ..proposal_by("ann"), kind: :correction }
  expect broken_by_proposing(approved, january, correction) == ""
  expect broken_by_proposing(draft, january, correction) == stage_rule
  expect broken_by_proposing(approved, january, proposal_by("ann")) == stage_rule
}

test "a correction isn't adopted on a draft" {
  var state = small_council()
  state.proposals.put(("{january}", "strike"), Proposal { ..proposal_by("ann"), kind: :correction })
  broken = broken_by(state, "carol", after => {
    vote_on_strike(edit after, february, ayes())
    adopt(edit after, february, strike(0))
  })

  expect broken == stage_rule
}

test "even a lost vote has a subject that exists, and that suits the minutes" {
  approved = approved_council(:amendment)
  var unproposed = small_council()
  unproposed.proposals.remove(("{january}", "strike"))
  for state in [copy approved, copy unproposed] {
    expect broken_by(state, "carol", after => vote_on_strike(edit after, february, noes()))
      == stage_rule
  }

  for (state, version) in [(approved, 1), (unproposed, 2)] {
    expect broken_by(
      state,
      "carol",
      after => vote_to_approve(edit after, february, version, noes()),
    ) == stage_rule
  }
}

test "approval waits for open amendments, but not for outdated ones or those on other minutes" {
  expect broken_by_clerk(state => approve(edit state, january, 1))
    == "approval waits for open amendments"

  var state = small_council()
  revise(edit state, strike(0))
  state.save_version("{february}", first_draft())
  state.proposals.insert(("{february}", "other"), Proposal {
    ..proposal_by("ann"),
    change: strike(1),
  })

  expect broken_by(state, "carol", after => approve(edit after, january, 2)) == ""
}

test "only a vote outdates an amendment" {
  action = each(Action.all)
  change = Change { ..strike(0), action, wording: if action is :strike { [] } else { ["Opened."] } }
  expect broken_by_clerk(state => revise(edit state, change))
    == if action is :replace | :strike { "only a vote outdates an amendment" } else { "" }

  var rejected = small_council()
  vote_on_strike(edit rejected, january, noes())
  expect broken_by(rejected, "carol", after => revise(edit after, change)) == ""
  expect broken_by_clerk(state => revise(edit state, strike(1))) == ""
}

// The proposal "strike" was sent at this time, and February's final vote names these as lapsing.
fn broken_by_lapsing(take state: State, sent_at: Moment, lapsing: [Text], roll: Roll) -> Text {
  _ = state.proposals.update(("{january}", "strike"), proposal => {
    proposal.proposed_at = sent_at
  })

  version = minutes_in(state).current.number
  subject = Subject.approval(VersionRef { minutes_of: "{january}", version, lapsing })
  broken_by(state, "carol", after => {
    after.votes.insert("final {february}", vote_on(february, subject, roll))
    if roll.carries() { mark_approved(edit after, february, version) }
  })
}

test "only a late, open amendment lapses, even in a vote that's lost" {
  (began, roll) = (february.start_of_day() - 14h, each(ayes(), noes()))
  rule = "only a late, open amendment lapses"
  expect broken_by_lapsing(small_council(), began, ["strike"], roll) == ""
  expect broken_by_lapsing(small_council(), began - 1us, ["strike"], roll) == rule
  expect broken_by_lapsing(small_council(), began, ["strike", "strike"], roll) == rule
  expect broken_by_lapsing(small_council(), began, ["strike", "nothing"], roll) == rule

  var rejected = small_council(), outdated = small_council()
  vote_on_strike(edit rejected, january, noes())
  revise(edit outdated, strike(0))
  for state in [rejected, outdated] {
    expect broken_by_lapsing(copy state, began, ["strike"], roll) == rule
  }
}

test "an amendment that isn't named still holds up approval" {
  var state = small_council()
  state.proposals.insert(("{january}", "other"), proposal_by("ann"))
  expect broken_by_lapsing(state, february.start_of_day(), ["strike"], ayes())
    == "approval waits for open amendments"
}

const order_rule = "a vote is dated after what it acts on"

test "no meeting votes on the minutes of a later one" {
  var state = small_council()
  state.save_version("{february}", first_draft())
  subject = Subject.approval(VersionRef { minutes_of: "{february}", version: 1 })
  for (date, rule) in [(january, order_rule), (february, "")] {
    expect broken_by(state, "carol", after => {
      after.votes.insert("second", vote_on(date, subject, noes()))
    }) == rule
  }
}

test "a vote that carries isn't dated before the wording that it acts on" {
  var state = small_council()
  vote_on_strike(edit state, february, ayes())
  adopt(edit state, february, strike(0))
  expect broken_by(state, "carol", after => approve(edit after, february, 2)) == ""
  expect broken_by(state, "carol", after => approve(edit after, january, 2)) == order_rule
  expect broken_by(state, "carol", after => vote_to_approve(edit after, january, 2, noes())) == ""
}

test "an adoption isn't dated before the vote that put in its passage, but may be before others" {
  var state = small_council()
  vote_on_strike(edit state, february, ayes())
  adopt(edit state, february, sign_off())
  (at, date, rule) = each((2, january, order_rule), (2, february, ""), (0, january, ""))
  change = Change { ..strike(0), target: minutes_in(state).current.passages[at] }
  state.votes.remove("strike")
  state.proposals.put(("{january}", "strike"), Proposal {
    ..proposal_by("ann"),
    change,
    version: 2,
  })

  expect broken_by(state, "carol", after => {
    vote_on_strike(edit after, date, ayes())
    adopt(edit after, date, change)
  }) == rule
}

test "the final vote is the last on a draft" {
  var state = small_council()
  match each(0..2) {
    0 => vote_on_strike(edit state, february, noes())
    else => {
      vote_on_strike(edit state, january, noes())
      state.votes.insert(
        "lost",
        vote_on(february, :approval(VersionRef { minutes_of: "{january}", version: 1 }), noes()),
      )
    }
  }

  expect broken_by(state, "carol", after => approve(edit after, january, 1))
    == "the final vote is the last on a draft"
  expect broken_by(state, "carol", after => approve(edit after, february, 1)) == ""
  expect broken_by(state, "carol", after => vote_to_approve(edit after, january, 1, noes())) == ""
}

test "a correction isn't even voted down until a later meeting" {
  state = approved_council(:correction)
  for (date, rule) in [(january, order_rule), (february, "")] {
    expect broken_by(state, "carol", after => vote_on_strike(edit after, date, noes())) == rule
  }
}

test "a vote isn't entered before its day" {
  tomorrow = Date { ..february, day: 2 }
  broken = broken_by_clerk(state => {
    state.meetings.insert("{tomorrow}", Meeting { date: tomorrow, title: "M" })
    state.votes.insert("second", motion_on(tomorrow, ayes()))
  })

  expect broken == "a vote isn't entered before its day"
}

test "members and meetings are never deleted, even those that no vote relies on" {
  var state = small_council()
  state.members.insert("bo", seated_from(february))
  rule = "members and meetings are never deleted"
  expect broken_by(state, "carol", after => after.members.remove("bo")) == rule
  expect broken_by(state, "carol", after => after.meetings.remove("{february}")) == rule
}

test "a member's former names are kept" {
  first = FormerName { name: "Ann", until: january.start_of_day(), clerk: "dave" }
  second = FormerName { name: "Ann Lee", until: february.start_of_day(), clerk: "carol" }
  was = Member { ..seated_from(january), name: "Ann Lee", former_names: [first] }
  renamed = Member { ..was, name: "Zed", former_names: [first, second] }
  var state = small_council()
  state.members.put("ann", was)
  expect broken_by(state, "carol", after => after.members.put("ann", renamed)) == ""

  (id, member) = each(
    ("ann", Member { ..was, name: "Zed" }),
    ("ann", Member { ..was, former_names: [] }),
    ("ann", Member { ..was, former_names: [first, second] }),
    ("ann", Member { ..renamed, former_names: [second] }),
    ("ann", Member { ..renamed, former_names: [second, first] }),
    ("ann", Member { ..renamed, former_names: [first, FormerName { ..second, name: "Al" }] }),
    (
      "ann",
      Member { ..renamed, former_names: [first, FormerName { ..second, until: first.until }] },
    ),
    ("ann", Member { ..renamed, former_names: [first, FormerName { ..second, clerk: "dave" }] }),
    ("bo", Member { ..seated_from(february), former_names: [first] }),
  )

  expect broken_by(state, "carol", after => after.members.put(id, member))
    == "a member's former names are kept"
}

test "a meeting's former dates and titles are kept" {
  (first, second) = (replaced_by_carol(january, "A"), replaced_by_carol(february, "B"))
  was = Meeting { date: february, title: "B", formerly: [first] }
  moved = Meeting { ..was, date: january, formerly: [first, second] }
  var state = small_council()
  state.meetings.put("m", was)
  expect broken_by(state, "carol", after => after.meetings.put("m", moved)) == ""

  (id, meeting) = each(
    ("m", Meeting { ..was, date: january }),
    ("m", Meeting { ..was, title: "C" }),
    ("m", Meeting { ..was, formerly: [] }),
    ("m", Meeting { ..was, formerly: [first, second] }),
    ("m", Meeting { ..moved, formerly: [second] }),
    ("m", Meeting { ..moved, formerly: [second, first] }),
    ("m", Meeting { ..moved, formerly: [first, FormerMeeting { ..second, date: january }] }),
    ("m", Meeting { ..moved, formerly: [first, FormerMeeting { ..second, title: "A" }] }),
    (
      "m",
      Meeting { ..moved, formerly: [first, FormerMeeting { ..second, until: Moment.epoch() }] },
    ),
    ("m", Meeting { ..moved, formerly: [first, FormerMeeting { ..second, clerk: "dave" }] }),
    ("new", was),
  )

  expect broken_by(state, "carol", after => after.meetings.put(id, meeting))
    == "a meeting's former dates and titles are kept"
}

const allowance_rule = "a member stores no more than their allowance"

// Before Ann proposes in February, this member has proposed 5,000,000 bytes on this date.
fn broken_after_spending(member_id: Str, date: Date) -> Text {
  text = PassageText.of("w".repeat(20_000)) else panic("that's a passage")
  change = Change { ..sign_off(), wording: List.filled(250, text) }
  var state = small_council()
  large = Proposal { ..proposal_by(member_id), change, proposed_at: date.start_of_day() }
  state.proposals.insert(("other minutes", "large"), large)
  broken_by_proposing(state, january, proposal_by("ann"))
}

test "a member stores no more than their allowance, and can't use another month's" {
  expect broken_after_spending("ann", february) == allowance_rule
  expect broken_after_spending("ann", Date { ..february, day: 28 }) == allowance_rule
  expect broken_after_spending("ann", Date { ..january, day: 31 }) == ""
  expect broken_after_spending("bo", february) == ""

  backdated = Proposal { ..proposal_by("ann"), proposed_at: january.start_of_day() }
  expect broken_by_proposing(small_council(), january, backdated) == allowance_rule
}

fn by_carol() -> Rectification {
  Rectification {
    reason: "Misheard",
    clerk: "carol",
    at: february.start_of_day(),
    rolls: [],
    void: [],
    seats: [],
  }
}

fn away() -> Roll { Roll { absent: ["ann"] } }
fn ann_was_away() -> RollChange { RollChange { vote: "strike", roll: away(), was: noes() } }

// Ann has voted against her own proposal, in the vote "strike".
fn council_after_rejection() -> State {
  var state = small_council()
  vote_on_strike(edit state, february, noes())
  state
}

fn edit_vote(edit state: State, id: Str, make_edit: fn(edit Vote)) {
  expect state.votes.update(id, vote => make_edit(edit vote))
}

// The rectification "r" has Ann absent from the vote "strike".
fn mark_away(edit state: State) {
  state.rectifications.put("r", Rectification { ..by_carol(), rolls: [ann_was_away()] })
  edit_vote(edit state, "strike", vote => {
    vote.roll = away()
    vote.rectifications.push("r")
  })
}

// Returns the rule that's broken if a fair rectification is made along with this edit.
fn broken_by_rectifying(make_edit: fn(edit State)) -> Text {
  broken_by(council_after_rejection(), "carol", state => {
    mark_away(edit state)
    make_edit(edit state)
  })
}

test "not even a rectification changes a vote's outcome or its other fields" {
  expect broken_by_rectifying(_ => {}) == ""
  broken = broken_by_rectifying(state => edit_vote(edit state, "strike", vote => match each(0..6) {
    0 => vote.roll = ayes()
    1 => vote.meeting_id = "{january}"
    2 => vote.date = january
    3 => vote.subject = :motion(Motion { text: "Rise" })
    4 => vote.entered_by = "dave"
    else => vote.entered_at = february.start_of_day()
  }))

  expect broken == "what was recorded is never changed"
}

test "a rectification is never edited or removed" {
  var state = council_after_rejection()
  mark_away(edit state)
  rule = "what was recorded is never changed"
  expect broken_by(state, "carol", after => after.rectifications.remove("r")) == rule
  expect broken_by(state, "carol", after => after.rectifications.put("r", by_carol())) == rule
}

const trail_rule = "a vote changes only by a rectification"

test "a vote changes only by a new rectification, which shows both rolls" {
  wrong = each(
    RollChange { ..ann_was_away(), vote: "first" },
    RollChange { ..ann_was_away(), roll: noes() },
    RollChange { ..ann_was_away(), was: away() },
  )

  expect broken_by_rectifying(state => {
    state.rectifications.put("r", Rectification { ..by_carol(), rolls: [wrong] })
  }) == trail_rule

  var state = council_after_rejection()
  state.rectifications.put("r", Rectification { ..by_carol(), rolls: [ann_was_away()] })
  expect broken_by(state, "carol", after => mark_away(edit after)) == trail_rule
}

test "a vote lists just the rectifications that named it" {
  for ids in [List<Text>(), ["other"], ["other", "r"]] {
    expect broken_by_rectifying(state => {
      edit_vote(edit state, "strike", vote => { vote.rectifications = ids })
    }) == trail_rule
  }

  entered = Vote { ..motion_on(february, ayes()), rectifications: ["r"] }
  expect broken_by_clerk(state => state.votes.insert("second", entered)) == trail_rule
}

test "a rectification says what was done" {
  untrue = each(
    Rectification { ..by_carol(), clerk: "dave" },
    Rectification { ..by_carol(), void: ["first"] },
    Rectification { ..by_carol(), disputed: ["first"] },
    Rectification { ..by_carol(), disputed: ["strike"] },
    Rectification { ..by_carol(), at: january.start_of_day() },
    Rectification { ..by_carol(), rolls: [ann_was_away()] },
  )

  expect broken_by_rectifying(state => state.rectifications.insert("other", untrue))
    == "a rectification says what was done"
}

test "a rectification leaves the minutes alone" {
  expect broken_by_rectifying(state => revise(edit state, sign_off()))
    == "a rectification leaves the minutes alone"
}

fn mark_void(edit state: State, id: Text) {
  state.rectifications.put("v", Rectification { ..by_carol(), void: [id] })
  edit_vote(edit state, id, vote => {
    vote.is_void = true
    vote.rectifications.push("v")
  })
}

test "a vote is voided only by a rectification that names it, and then stays as it last stood" {
  var state = council_after_rejection()
  expect broken_by(state, "carol", after => mark_void(edit after, "strike")) == ""
  broken = broken_by(state, "carol", after => {
    mark_void(edit after, "strike")
    match each(0..3) {
      0 => after.rectifications.put("v", by_carol())
      1 => edit_vote(edit after, "strike", vote => { vote.roll = away() })
      else => after.votes.insert("second", Vote { ..motion_on(february, ayes()), is_void: true })
    }
  })

  expect broken == trail_rule
  mark_void(edit state, "strike")
  revived = broken_by(state, "carol", after => {
    mark_away(edit after)
    edit_vote(edit after, "strike", vote => { vote.is_void = false })
  })

  expect revived == trail_rule
}

test "only a vote that can be undone is voided" {
  var adopted = small_council()
  var approved = council_after_rejection()
  var struck = council_after_rejection()
  vote_on_strike(edit adopted, february, ayes())
  approve(edit approved, february, 1)
  revise(edit struck, strike(0))
  (state, id) = each(
    (adopted, "strike"),
    (approved, "strike"),
    (approved, "final 2027-02-01"),
    (struck, "strike"),
  )
  expect broken_by(state, "carol", after => mark_void(edit after, id))
    == "only a vote that can be undone is voided"
}

fn mark_disputed(edit state: State, id: Text) {
  state.rectifications.put("d", Rectification { ..by_carol(), disputed: [id] })
  edit_vote(edit state, id, vote => {
    vote.is_disputed = true
    vote.rectifications.push("d")
  })
}

test "a vote is disputed only by a rectification that names it, and that changes no more of it" {
  state = council_after_rejection()
  expect broken_by(state, "carol", after => mark_disputed(edit after, "strike")) == ""
  entered = Vote { ..motion_on(february, ayes()), is_disputed: true }
  broken = broken_by(state, "carol", after => {
    mark_disputed(edit after, "strike")
    match each(0..5) {
      0 => after.rectifications.put("d", by_carol())
      1 => after.rectifications.put("d", Rectification { ..by_carol(), rolls: [ann_was_away()] })
      2 => edit_vote(edit after, "strike", vote => { vote.roll = away() })
      3 => edit_vote(edit after, "strike", vote => { vote.is_void = true })
      else => after.votes.insert("second", entered)
    }
  })

  expect broken == trail_rule
}

test "no other rectification adds a dispute or takes one away" {
  var state = council_after_rejection()
  was_disputed = each(false, true)
  if was_disputed { mark_disputed(edit state, "strike") }
  broken = broken_by(state, "carol", after => {
    if each(false, true) { mark_away(edit after) } else { mark_void(edit after, "strike") }
    edit_vote(edit after, "strike", vote => { vote.is_disputed = not was_disputed })
  })

  expect broken == trail_rule
}

fn ann_joined_late() -> SeatChange {
  SeatChange { member: "ann", terms: seated_from(february).terms, was: seated_from(january).terms }
}

// Seats Ann from February, with a rectification that lists these, and may void January's vote.
fn broken_by_reseating(changes: [SeatChange], voids_vote: Bool) -> Text {
  broken_by_clerk(state => {
    state.members.put("ann", seated_from(february))
    state.rectifications.insert("s", Rectification { ..by_carol(), seats: changes })
    if voids_vote { mark_void(edit state, "first") }
  })
}

test "seats change across a vote only by a rectification that shows how, and mends the vote" {
  fair = ann_joined_late()
  expect broken_by_reseating([fair], voids_vote: true) == ""
  rule = "the seats and the meeting behind a vote stay fixed"
  expect broken_by_reseating([fair], voids_vote: false) == rule
  expect broken_by_reseating([], voids_vote: true) == rule
  for untrue in [SeatChange { ..fair, terms: [] }, SeatChange { ..fair, was: [] }] {
    expect broken_by_reseating([untrue], voids_vote: true) == "a rectification says what was done"
  }
}
