// Helpers for rules.tests and the tests in rules/, which break each of the store's rules on
// purpose. The routes never do, so nothing else would notice if a rule were weakened or removed.
import ./minutes { Approval, with_approval, with_wording }
import ./seats { Term }
import ./vote { Motion, ProposalRef }
import ./wording { Change }

const january = Date { year: 2027, month: 1, day: 4 }

const february = Date { year: 2027, month: 2, day: 1 }

fn seated_from(from: Date) -> Member {
  Member { name: "A member", terms: [Term { from, through: none }] }
}

fn vote_on(date: Date, subject: Subject, roll: Roll) -> Vote {
  Vote {
    meeting_id: "{date}",
    date,
    subject,
    roll,
    entered_by: "carol",
    entered_at: Moment.epoch(),
  }
}

fn motion_on(date: Date, roll: Roll) -> Vote {
  vote_on(date, :motion(Motion { text: "Rise" }), roll)
}

fn ayes() -> Roll { Roll { in_favor: ["ann"] } }

fn noes() -> Roll { Roll { against: ["ann"] } }

fn first_draft() -> Minutes {
  Minutes.draft(["Opened.", "Closed."], "carol", Moment.epoch()) catch _ { panic("that fits") }
}

// Strikes the first draft's passage at this position.
fn strike(at: Size) -> Change {
  Change { action: :strike, target: first_draft().current.passages[at], wording: [] }
}

fn proposal_by(member_id: Str) -> Proposal {
  Proposal {
    kind: :amendment,
    change: strike(0),
    version: 1,
    member_id,
    proposed_at: february.start_of_day(),
  }
}

// Ann is the only member, and has voted in January, whose minutes are in draft. She has proposed
// to strike their first passage. A meeting's id is its date.
fn small_council() -> State {
  var state = State {}
  state.members.insert("ann", seated_from(january))
  for date in [january, february] {
    state.meetings.insert("{date}", Meeting { date, title: "M" })
  }

  state.votes.insert("first", motion_on(january, ayes()))
  state.save_version("{january}", first_draft())
  state.proposals.insert(("{january}", "strike"), proposal_by("ann"))
  state
}

// Returns the name of the first rule that this edit breaks, or "" if it's allowed.
fn broken_by(before: State, user: Str, make_edit: fn(edit State)) -> Text {
  role = if user == "carol" { clerk_role } else { member_role }
  var after = copy before, tx = saved_state.fake_tx(user, february.start_of_day(), role)
  make_edit(edit after)
  saved_state.run_rules(before, after, edit tx)
  if tx.broken_rule is some(broken) { "{broken.text()}" } else { "" }
}

fn broken_by_clerk(make_edit: fn(edit State)) -> Text {
  broken_by(small_council(), "carol", make_edit)
}

fn replaced_by_carol(date: Date, title: Name) -> FormerMeeting {
  FormerMeeting { date, title, until: february.start_of_day(), clerk: "carol" }
}

fn minutes_in(state: State) -> Minutes {
  state.minutes.get("{january}") else panic("they're drafted")
}

fn vote_on_strike(edit state: State, date: Date, roll: Roll) {
  subject = Subject.proposal(ProposalRef { minutes_of: "{january}", id: "strike" })
  state.votes.insert("strike", vote_on(date, subject, roll))
}

// Changes January's minutes, and says that the vote "strike" did it.
fn adopt(edit state: State, date: Date, change: Change) {
  var minutes = minutes_in(state)
  proposal = Proposal { ..proposal_by("ann"), change }
  minutes.adopt(proposal, Decision { vote_id: "strike", date }, Moment.epoch()) catch _ {
    panic("it applies")
  }

  state.save_version("{january}", minutes)
}

// Makes a clerk's change to January's minutes, as if they were a draft that nobody had amended.
fn revise(edit state: State, change: Change) {
  minutes = minutes_in(state)
  passages =
    change.applied_to(minutes.current.passages, minutes.last_passage_id) else panic("it applies")
  number = minutes.current.number + 1
  version = Version { ..minutes.current, number, passages, origin: :clerk("carol") }
  last_id = minutes.last_passage_id + change.wording.size
  state.save_version("{january}", with_wording(minutes, version, last_id))
}

fn sign_off() -> Change {
  Change { ..strike(1), action: :insert_after, wording: ["Signed."] }
}

fn broken_by_adoption(roll: Roll?, change: Change?) -> Text {
  broken_by_clerk(state => {
    if roll is some(taken) { vote_on_strike(edit state, february, taken) }
    if change is some(made) { adopt(edit state, february, made) }
  })
}

fn vote_to_approve(edit state: State, date: Date, version: Int, roll: Roll) {
  subject = Subject.approval(VersionRef { minutes_of: "{january}", version })
  state.votes.insert("final {date}", vote_on(date, subject, roll))
}

// Says that the final vote of this date approved this version of January's minutes.
fn mark_approved(edit state: State, date: Date, version: Int) {
  approval = Approval { version, decision: Decision { vote_id: "final {date}", date } }
  state.minutes.put("{january}", with_approval(minutes_in(state), approval))
}

fn approve(edit state: State, date: Date, version: Int, roll: Roll = ayes()) {
  vote_to_approve(edit state, date, version, roll)
  mark_approved(edit state, date, version)
}

// January's minutes are approved, and the proposal "strike" is of this kind.
fn approved_council(kind: Kind) -> State {
  var state = small_council()
  approve(edit state, january, 1)
  state.proposals.put(("{january}", "strike"), Proposal { ..proposal_by("ann"), kind })
  state
}

fn broken_by_proposing(before: State, date: Date, proposal: Proposal) -> Text {
  broken_by(before, "ann", after => after.proposals.insert(("{date}", "new"), proposal))
}

fn by_carol() -> Rectification {
  Rectification {
    reason: "Misheard",
    clerk: "carol",
    at: february.start_of_day(),
    rolls: [],
    void: [],
    seats: [],
  }
}

fn away() -> Roll { Roll { absent: ["ann"] } }

fn ann_was_away() -> RollChange { RollChange { vote: "strike", roll: away(), was: noes() } }

// Ann has voted against her own proposal, in the vote "strike".
fn council_after_rejection() -> State {
  var state = small_council()
  vote_on_strike(edit state, february, noes())
  state
}

fn edit_vote(edit state: State, id: Str, make_edit: fn(edit Vote)) {
  expect state.votes.update(id, vote => make_edit(edit vote))
}

// The rectification "r" has Ann absent from the vote "strike".
fn mark_away(edit state: State) {
  state.rectifications.put("r", Rectification { ..by_carol(), rolls: [ann_was_away()] })
  edit_vote(edit state, "strike", vote => {
    vote.roll = away()
    vote.rectifications.push("r")
  })
}

// Returns the rule that's broken if a fair rectification is made along with this edit.
fn broken_by_rectifying(make_edit: fn(edit State)) -> Text {
  broken_by(council_after_rejection(), "carol", state => {
    mark_away(edit state)
    make_edit(edit state)
  })
}

fn mark_void(edit state: State, id: Text) {
  state.rectifications.put("v", Rectification { ..by_carol(), void: [id] })
  edit_vote(edit state, id, vote => {
    vote.is_void = true
    vote.rectifications.push("v")
  })
}
