// Whether later meetings have acted on a set of minutes. vote_order.stet and the rules both ask.
part of state

// Whether a standing vote on these minutes, carried or lost, has a later date than this.
pub fn State.has_vote_after(self, meeting_id: Str, date: Date) -> Bool {
  claim result == any vote_id: Text {
    @votes.row(vote_id) is some(vote)
      and vote.subject.minutes_of() == meeting_id
      and vote.date > date
      and not vote.is_void
  }

  for row in @votes.all_with_key(it => it.minutes_of, meeting_id) {
    if row.read(vote => vote.date > date) { return true }
  }

  false
}

// Whether a vote with a later date than this put in the passage that this proposal names.
pub fn State.names_later_passage(self, meeting_id: Str, proposal: Proposal, date: Date) -> Bool {
  spec is_quoted = @shows(meeting_id, proposal.version, proposal.change.target)
  spec is_later = @was_put_in_after(meeting_id, proposal.change.target, date)
  claim if is_quoted and result { is_later }
  claim if is_quoted and is_later and @puts_in_once(meeting_id, proposal.change.target) { result }

  // A passage never comes back, so the versions that have it are all in a row, and can be halved.
  passage = proposal.change.target
  var lacks = 0, has = proposal.version
  while lacks + 1 < has {
    invariant lacks == 0 or (0 < lacks < has and not @shows(meeting_id, lacks, passage))
    invariant has == proposal.version or @shows(meeting_id, has, passage)

    middle = lacks + (has - lacks) / 2
    is_there = @versions.read((meeting_id, middle), version => version.passages.has(passage))
    if is_there == true { has = middle } else { lacks = middle }
  }

  @versions.read((meeting_id, has), version => {
    version.origin is :adopted(decision) and decision.date > date
  }) == true
}

// Whether a vote with a later date than this put the passage in.
pub spec fn State.was_put_in_after(self, meeting_id: Text, passage: Passage, date: Date) -> Bool {
  any number: Int {
    @puts_in(meeting_id, number, passage) and @was_adopted_after(meeting_id, number, date)
  }
}

spec fn State.was_adopted_after(self, meeting_id: Text, number: Int, date: Date) -> Bool {
  @versions.row((meeting_id, number))?.origin is some(:adopted(decision)) and decision.date > date
}

// Whether this version has the passage, and didn't get it from the one before.
spec fn State.puts_in(self, meeting_id: Text, number: Int, passage: Passage) -> Bool {
  @shows(meeting_id, number, passage)
    and (number <= 1 or not @shows(meeting_id, number - 1, passage))
}

spec fn State.puts_in_once(self, meeting_id: Text, passage: Passage) -> Bool {
  every number: Int, other: Int {
    if @puts_in(meeting_id, number, passage) and @puts_in(meeting_id, other, passage) {
      number == other
    }
  }
}
