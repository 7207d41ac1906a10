// Whether a proposal is still waiting for its vote.
part of state

// Returns the vote that decided this proposal, after its id.
pub fn State.vote_on(self, key: ProposalKey) -> (Text, Vote)? {
  claim (result is not none) == @is_decided(key)
  claim if result is some((vote_id, vote)) { @votes.row(vote_id) == vote and is_on(vote, key) }

  @votes.find(it => it.proposal, key)
}

// Unlike `vote_on`, this doesn't copy the vote and its roll.
fn State.has_had_vote(self, key: ProposalKey) -> Bool {
  claim result == @is_decided(key)

  @votes.count_by(it => it.proposal, key) > 0
}

pub spec fn State.is_decided(self, key: ProposalKey) -> Bool {
  any vote_id: Text { @votes.row(vote_id) is some(vote) and is_on(vote, key) }
}

pub spec fn is_on(vote: Vote, key: ProposalKey) -> Bool {
  not vote.is_void and vote.subject is :proposal(it) and it.minutes_of == key.0 and it.id == key.1
}

// Whether this is a proposal that has had no vote, and whose passage is still in these minutes.
pub spec fn State.is_waiting(self, key: ProposalKey, minutes: Minutes) -> Bool {
  @proposals.row(key) is some(proposal)
    and not @is_decided(key)
    and minutes.current.passages.has(proposal.change.target)
}

// Whether a proposal on these minutes is waiting for its vote, other than those with these ids.
pub fn State.has_open_proposal(self, meeting_id: Str, minutes: Minutes, except: [Text]) -> Bool {
  claim result == any id: Text {
    @is_waiting((meeting_id, id), minutes) and not except.has(id)
  }

  // This never visits an outdated proposal, and there may be very many.
  excepted = Set.of(except)
  minutes.current.passages.any(passage => @has_open_proposal_on(meeting_id, passage, excepted))
}

fn State.has_open_proposal_on(self, meeting_id: Str, passage: Passage, except: Set<Text>) -> Bool {
  claim result == any id: Text {
    @proposals.row((meeting_id, id))?.change.target == passage
      and not @is_decided((meeting_id, id))
      and not except.has(id)
  }

  // The passage is compared last, since it may be long.
  @proposals_on(meeting_id, passage.id).any(key => {
    not except.has(key.1)
      and not @has_had_vote(key)
      and @proposals.read(key, proposal => proposal.change.target == passage) == true
  })
}

// Whether a proposal on these minutes names one of these passages, and has had no vote.
pub fn State.awaits_vote_on(self, meeting_id: Str, passage_ids: Set<Int>) -> Bool {
  claim result == any id: Text {
    @proposals.row((meeting_id, id)) is some(proposal)
      and passage_ids.has(proposal.change.target.id)
      and not @is_decided((meeting_id, id))
  }

  passage_ids.any(id => @proposals_on(meeting_id, id).any(key => not @has_had_vote(key)))
}

// Returns the keys of the proposals on these minutes that name this passage.
fn State.proposals_on(self, meeting_id: Str, passage_id: Int) -> List<ProposalKey> {
  claim every key: ProposalKey {
    result.has(key) == (key.0 == meeting_id and @proposals.row(key)?.change.target.id == passage_id)
  }

  @proposals.all_with_key(it => it.passage, (meeting_id, passage_id)).keys()
}
