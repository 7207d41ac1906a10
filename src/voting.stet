// Entering a vote, and carrying out what it decides.
import error
import time { Date }
import server/saved_state { Tx }
import ./minutes { Decision, Minutes }
import ./refusals { Refusal }
import ./roll { Roll }
import ./state { seated_on, State }
import ./vote { earliest_zone_offset, ProposalRef, Subject, VersionRef, Vote }
import ./vote_order
import ./wording

// Records a vote that was taken at this meeting, and returns its id.
pub fn enter(
  edit state: State,
  edit tx: Tx,
  meeting_id: Str,
  subject: Subject,
  roll: Roll,
) -> Text {
  claim if is_fair_vote(old state, meeting_id, subject, roll, time.date(tx.now)) { succeeds }
  claim if succeeds {
    state.votes.row(result) is some(saved)
      and saved.meeting_id == meeting_id
      and saved.subject == subject
      and saved.roll == roll
      and saved.entered_by == tx.user_id
  }

  date = error.found(state.meetings.get(meeting_id)).date
  if date > time.date(tx.now + earliest_zone_offset) { fail refusals.of(:meeting_not_held) }

  seated = seated_on(state.members, date)
  if seated.is_empty() { fail refusals.of(:nobody_seated) }

  if roll.miscount(seated) is some(miscount) { fail refusals.of_miscount(miscount) }
  if subject.minutes_of() is some(minutes_of) { vote_order.check_vote(state, minutes_of, date) }

  id = tx.new_id()
  decision = Decision { vote_id: id, date }
  match subject {
    :motion(_) => {}
    :proposal(wanted) => decide_proposal(edit state, wanted, decision, roll.carries(), tx.now)
    :approval(wanted) => decide_approval(edit state, wanted, decision, roll.carries())
  } catch Refusal(refusal) {
    fail refusals.of(refusal)
  }

  vote = Vote { meeting_id, date, subject, roll, entered_by: tx.user_id, entered_at: tx.now }
  state.votes.insert(id, vote)
  id
}

// An outdated proposal can still be voted down, but a vote that would adopt it is refused.
fn decide_proposal(
  edit state: State,
  wanted: ProposalRef,
  decision: Decision,
  is_carried: Bool,
  now: Moment,
) {
  key = (wanted.minutes_of, wanted.id)
  proposal = error.found(state.proposals.get(key))
  if state.has_deciding_vote(key) { fail Refusal.already_decided }

  var minutes = error.found(state.minutes.get(wanted.minutes_of))
  minutes.check_may_vote(proposal.kind, decision.date)
  if not is_carried { return }

  vote_order.check_adoption(state, wanted.minutes_of, proposal, decision.date)
  minutes.adopt(proposal, decision, now)
  state.save_version(wanted.minutes_of, minutes)
}

fn decide_approval(edit state: State, wanted: VersionRef, decision: Decision, is_carried: Bool) {
  if not state.versions.has((wanted.minutes_of, wanted.version)) { fail error.not_found() }
  var minutes = error.found(state.minutes.get(wanted.minutes_of))
  minutes.check_is_draft()
  if not state.can_lapse(wanted, minutes, decision.date) { fail Refusal.cannot_lapse }
  if not is_carried { return }

  minutes.approve(wanted.version, decision)
  vote_order.check_approval(state, wanted.minutes_of, minutes, decision.date)
  if state.has_open_proposal(wanted.minutes_of, minutes, except: wanted.lapsing) {
    fail Refusal.amendments_open
  }

  state.minutes.put(wanted.minutes_of, minutes)
}

// A vote that the register has to accept. The store's rules only say what it has to refuse.
spec fn is_fair_vote(
  state: State,
  meeting_id: Text,
  subject: Subject,
  roll: Roll,
  today: Date,
) -> Bool {
  date = state.meetings.row(meeting_id)?.date else return false
  date <= today
    and any id: Text { state.is_seated(id, date) }
    and every id: Text {
      roll.times_counted(id) == if state.is_seated(id, date) { 1 } else { 0 }
    }
    and is_in_order(state, subject, date)
}

spec fn is_in_order(state: State, subject: Subject, date: Date) -> Bool {
  id = subject.minutes_of() else return true
  meeting = state.meetings.row(id) else return false
  minutes = state.minutes.row(id) else return false
  if date < meeting.date { return false }
  match subject {
    :motion(_) => true
    :approval(it) => minutes.approval is none
      and it.version == minutes.current.number
      and state.versions.row((id, it.version)) is not none
      and not (minutes.current.origin is :adopted(adoption) and date < adoption.date)
      and not state.has_vote_after(id, date)
      and state.names_only_late_ones(it, minutes, date)
      and every other: Text {
        if state.is_open((id, other), minutes) { it.lapsing.has(other) }
      }
    :proposal(it) => state.proposals.row((id, it.id)) is some(proposal)
      and not state.is_decided((id, it.id))
      and state.shows(id, proposal.version, proposal.change.target)
      and not state.was_put_in_after(id, proposal.change.target, date)
      and match proposal.kind {
        :amendment => minutes.approval is none
        :correction => minutes.approval is some(approval) and approval.decision.date < date
      }
      and proposal.change.applied_to(minutes.current.passages, minutes.last_passage_id)
        is some(after)
      and wording.fits(after)
  }
}
