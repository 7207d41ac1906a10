// Whether a proposal still needs a vote. It's *decided* once a standing vote on it has carried or
// been lost. It's *open* while it's undecided and its passage is still in the minutes. Lapsing only
// comes with approval, so it's left to lapsing.stet.
part of state

pub spec fn decides(vote: Vote, key: ProposalKey) -> Bool {
  not vote.is_void and vote.subject is :proposal(it) and it.minutes_of == key.0 and it.id == key.1
}

pub spec fn State.is_decided(self, key: ProposalKey) -> Bool {
  any vote_id: Text { @votes.row(vote_id) is some(vote) and decides(vote, key) }
}

pub spec fn State.is_open(self, key: ProposalKey, minutes: Minutes) -> Bool {
  @proposals.row(key) is some(proposal)
    and not @is_decided(key)
    and minutes.current.passages.has(proposal.change.target)
}

// Returns the vote that decided this proposal, after its id.
pub fn State.deciding_vote(self, key: ProposalKey) -> (Text, Vote)? {
  claim (result is not none) == @is_decided(key)
  claim if result is some((vote_id, vote)) { @votes.row(vote_id) == vote and decides(vote, key) }

  @votes.find(it => it.proposal, key)
}

// Unlike `deciding_vote`, this doesn't copy the vote and its roll.
pub fn State.has_deciding_vote(self, key: ProposalKey) -> Bool {
  claim result == @is_decided(key)

  @votes.count_by(it => it.proposal, key) > 0
}

// Whether a proposal on these minutes is open, other than those with these ids.
pub fn State.has_open_proposal(self, meeting_id: Str, minutes: Minutes, except: [Text]) -> Bool {
  claim result == any id: Text { @is_open((meeting_id, id), minutes) and not except.has(id) }

  // This never visits an outdated proposal, and there may be very many.
  excepted = Set.of(except)
  minutes.current.passages.any(passage => @has_open_proposal_on(meeting_id, passage, excepted))
}

// The same, for just one of the current passages. An id only ever has one wording, but a function's
// proof starts from any rows at all. So to agree with `is_open`, this compares the wording too.
fn State.has_open_proposal_on(self, meeting_id: Str, passage: Passage, except: Set<Text>) -> Bool {
  claim result == any id: Text {
    @proposals.row((meeting_id, id))?.change.target == passage
      and not @is_decided((meeting_id, id))
      and not except.has(id)
  }

  // The passage is compared last, since it may be long.
  @proposals_on(meeting_id, passage.id).any(key => {
    not except.has(key.1)
      and not @has_deciding_vote(key)
      and @proposals.read(key, proposal => proposal.change.target == passage) == true
  })
}

// Whether going from the current passages to these would take an open proposal's passage away. Ids
// are enough here, since the proofs only need this to miss no open proposal.
pub fn State.would_outdate_proposal(
  self,
  meeting_id: Str,
  current: [Passage],
  next: [Passage],
) -> Bool {
  claim result == any id: Text {
    @proposals.row((meeting_id, id)) is some(proposal)
      and not @is_decided((meeting_id, id))
      and wording.lost_ids(current, next).has(proposal.change.target.id)
  }

  lost = wording.lost_ids(current, next)
  lost.any(id => @proposals_on(meeting_id, id).any(key => not @has_deciding_vote(key)))
}

// Returns the keys of the proposals on these minutes that name this passage.
fn State.proposals_on(self, meeting_id: Str, passage_id: Int) -> List<ProposalKey> {
  claim every key: ProposalKey {
    result.has(key) == (key.0 == meeting_id and @proposals.row(key)?.change.target.id == passage_id)
  }

  @proposals.all_with_key(it => it.passage, (meeting_id, passage_id)).keys()
}
