// One meeting's minutes, and the steps by which they may change.
import time { Date }
import server/store
import ./proposal { Kind, Proposal }
import ./refusals { Refusal }
import ./respelling { Respelling }
import ./wording { Change, ChangeRequest, numbered, Passage, PassageText, Respelled }

// A vote that carried, and the date of the meeting that took it.
pub data Decision { vote_id: Text, date: Date }

// What made a version: a clerk, by name, or the vote that adopted a proposal.
pub type Origin = clerk(Text) | adopted(Decision)

pub data Version { number: Int, passages: List<Passage>, origin: Origin, saved_at: Moment }

pub data Approval { version: Int, decision: Decision }

pub type Minutes {
  pub readonly current: Version,
  pub readonly last_passage_id: Int,
  pub readonly approval: Approval? = none,
}

pub Minutes is store.Row, Equal

pub fn Minutes.draft(texts: [PassageText], clerk: Str, now: Moment) -> Minutes {
  passages = numbered(texts, 0)
  if not wording.fits(passages) { fail Refusal.bad_length }
  Minutes {
    current: Version { number: 1, passages, origin: :clerk(clerk), saved_at: now },
    last_passage_id: texts.size,
  }
}

// Looks up the request's target in the current wording.
pub fn Minutes.change_for(self, request: ChangeRequest) -> Change {
  claim if succeeds {
    @current.passages.has(result.target)
      and result.target.id == request.passage
      and result.action == request.action
      and result.wording == request.wording
  }

  if not (1 <= request.passage <= @last_passage_id) { fail Refusal.no_such_passage }
  target = @current.passages.first_where(passage => passage.id == request.passage)
    else fail Refusal.outdated
  if request.action is :replace and request.wording == [target.text] { fail Refusal.same_wording }
  Change { action: request.action, target, wording: request.wording }
}

pub fn Minutes.revise(edit self, change: Change, clerk: Str, now: Moment) {
  @check_clerk_may_change()
  @apply(change, :clerk(clerk), now)
}

pub fn Minutes.respell(edit self, respelling: Respelling, clerk: Str, now: Moment) {
  Respelled { passages, last_id } = wording.respelled(
    @current.passages, respelling, @last_passage_id,
  ) else fail Refusal.respelled_too_long
  if passages == @current.passages { fail Refusal.no_match }
  @check_clerk_may_change()
  @current = Version { number: @current.number + 1, passages, origin: :clerk(clerk), saved_at: now }
  @last_passage_id = last_id
}

fn Minutes.check_clerk_may_change(self) {
  @check_is_draft()
  if @current.origin is :adopted(_) { fail Refusal.already_amended }
}

pub fn Minutes.propose(
  self,
  kind: Kind,
  request: ChangeRequest,
  member_id: Str,
  now: Moment,
) -> Proposal {
  claim if succeeds {
    result.kind == kind
      and result.change.target.id == request.passage
      and result.change.action == request.action
      and result.change.wording == request.wording
  }

  @check_stage(kind)
  change = @change_for(request)
  _ = @wording_after(change)  // Refuse it now if it couldn't be adopted.
  Proposal { kind, change, version: @current.number, member_id, proposed_at: now }
}

pub fn Minutes.adopt(edit self, proposal: Proposal, decision: Decision, now: Moment) {
  claim if succeeds {
    proposal.change.turns(old @current.passages, @current.passages)
  }

  claim if fails { identical(self, old self) }

  @check_may_vote(proposal.kind, decision.date)
  @apply(proposal.change, :adopted(decision), now)
}

pub fn Minutes.approve(edit self, version: Int, decision: Decision) {
  @check_is_draft()
  if version != @current.number { fail Refusal.version_changed }
  @approval = Approval { version, decision }
}

pub fn Minutes.check_is_draft(self) {
  if @approval is not none { fail Refusal.already_approved }
}

fn Minutes.check_stage(self, kind: Kind) {
  match kind {
    :amendment => @check_is_draft()
    :correction => if @approval is none { fail Refusal.not_approved }
  }
}

// Fails unless a meeting on this date may vote on this kind of proposal, whatever the result.
pub fn Minutes.check_may_vote(self, kind: Kind, date: Date) {
  @check_stage(kind)
  if @approval is some(approval) and date <= approval.decision.date {
    fail Refusal.not_a_later_meeting
  }
}

pub fn Minutes.has_target_of(self, change: Change) -> Bool { @current.passages.has(change.target) }

fn Minutes.wording_after(self, change: Change) -> List<Passage> {
  passages = change.applied_to(@current.passages, @last_passage_id) else fail Refusal.outdated
  if not wording.fits(passages) { fail Refusal.bad_length }
  passages
}

fn Minutes.apply(edit self, change: Change, origin: Origin, now: Moment) {
  passages = @wording_after(change)
  @current = Version { number: @current.number + 1, passages, origin, saved_at: now }
  @last_passage_id += change.wording.size
}
