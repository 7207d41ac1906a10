// Which amendments an approval may name as lapsing, and which have lapsed.
part of state

// Whether this is an amendment that was sent once the date had begun somewhere on Earth. The 14
// hours are written out so that a slip in `earliest_zone_offset` fails the proof of `can_lapse`.
spec fn State.is_late_for(self, key: ProposalKey, date: Date) -> Bool {
  @proposals.row(key) is some(proposal)
    and proposal.kind is :amendment
    and proposal.proposed_at >= date.start_of_day() - 14h
}

pub spec fn State.names_only_late_ones(
  self,
  approval: VersionRef,
  minutes: Minutes,
  date: Date,
) -> Bool {
  approval.lapsing.all_distinct(id => id) and every id in approval.lapsing {
    @is_open((approval.minutes_of, id), minutes) and @is_late_for((approval.minutes_of, id), date)
  }
}

// Whether all that this approval names as lapsing may do so, at a meeting on this date.
pub fn State.can_lapse(self, approval: VersionRef, minutes: Minutes, date: Date) -> Bool {
  claim result == @names_only_late_ones(approval, minutes, date)

  passages = Set.of(minutes.current.passages)
  day_began = date.start_of_day() - earliest_zone_offset
  Set.of(approval.lapsing).size == approval.lapsing.size and approval.lapsing.all(id => {
    key = (approval.minutes_of, id)
    fits = @proposals.read(key, proposal => {
      proposal.kind is :amendment
        and proposal.proposed_at >= day_began
        and passages.has(proposal.change.target)
    })

    fits == true and not @has_deciding_vote(key)
  })
}

// Whether the vote that approved these minutes named this proposal as lapsing.
pub fn State.has_lapsed(self, minutes: Minutes, proposal_id: Str) -> Bool {
  claim result == @is_lapsed(minutes, proposal_id)

  approval = minutes.approval else return false
  @votes.read(approval.decision.vote_id, vote => {
    vote.subject is :approval(it) and it.lapsing.has(proposal_id)
  }) == true
}

pub spec fn State.is_lapsed(self, minutes: Minutes, proposal_id: Text) -> Bool {
  minutes.approval is some(approval)
    and @votes.row(approval.decision.vote_id)?.subject is some(:approval(it))
    and it.lapsing.has(proposal_id)
}
