// Entering a vote, and carrying out what it decides.
import error
import time { Date }
import server/saved_state { Tx }
import ./minutes { Decision, Minutes, Refusal }
import ./refusals
import ./roll { Roll }
import ./state { seated_on, State }
import ./vote { ProposalRef, Subject, VersionRef, Vote }

// The register doesn't know the council's time zone, and none is further ahead of UTC than this.
const earliest_zone_offset = 14h

// Records a vote that was taken at this meeting, and returns its id.
pub fn enter(
  edit state: State,
  edit tx: Tx,
  meeting_id: Str,
  subject: Subject,
  roll: Roll,
) -> Text {
  date = date_of(state, meeting_id)
  if date > time.date(tx.now + earliest_zone_offset) {
    fail error.conflict("that meeting hasn't been held yet", code: "meeting_not_held")
  }

  seated = seated_on(state.members, date)
  if seated.is_empty() {
    fail error.conflict("nobody was seated then", code: "nobody_seated")
  }

  if roll.miscount(seated) is some(miscount) { fail refusals.of_miscount(miscount) }

  if subject.minutes_of() is some(earlier_id) and date < date_of(state, earlier_id) {
    fail error.conflict("those minutes are of a later meeting", code: "out_of_order")
  }

  id = tx.new_id()
  decision = Decision { vote_id: id, date }
  match subject {
    :motion(_) => {}
    :proposal(wanted) => decide_proposal(edit state, wanted, decision, roll.carries(), tx.now)
    :approval(wanted) => decide_approval(edit state, wanted, decision, roll.carries())
  } catch Refusal(refusal) {
    fail refusals.of(refusal)
  }

  vote = Vote { meeting_id, date, subject, roll, entered_by: tx.user_id, entered_at: tx.now }
  state.votes.insert(id, vote)
  id
}

fn date_of(state: State, meeting_id: Str) -> Date {
  error.found(state.meetings.get(meeting_id)).date
}

// An outdated proposal can still be voted down, but a vote that would adopt it is refused.
fn decide_proposal(
  edit state: State,
  wanted: ProposalRef,
  decision: Decision,
  is_carried: Bool,
  now: Moment,
) {
  key = (wanted.minutes_of, wanted.id)
  proposal = error.found(state.proposals.get(key))
  if state.vote_on(key) is not none {
    fail error.conflict("that proposal has already been voted on", code: "already_decided")
  }

  var minutes = error.found(state.minutes.get(wanted.minutes_of))
  minutes.check_may_vote(proposal.kind, decision.date)
  if not is_carried { return }

  minutes.adopt(proposal, decision, now)
  state.save_version(wanted.minutes_of, minutes)
}

fn decide_approval(edit state: State, wanted: VersionRef, decision: Decision, is_carried: Bool) {
  if not state.versions.has((wanted.minutes_of, wanted.version)) { fail error.not_found() }
  var minutes = error.found(state.minutes.get(wanted.minutes_of))
  minutes.check_is_draft()
  if not is_carried { return }

  minutes.approve(wanted.version, decision)
  if state.has_open_proposal(wanted.minutes_of, minutes) { fail Refusal.amendments_open }
  state.minutes.put(wanted.minutes_of, minutes)
}
