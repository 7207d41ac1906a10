// Checking a rectification, and carrying it out.
import error
import server/saved_state { Tx }
import ./rectification {
  Rectification, RectificationRequest, RollChange, SeatChange, TrueRoll, TrueTerms,
}
import ./refusals
import ./state { Members, seated_on, State, vote_contradicted_by, Votes }
import ./vote { Vote }

// Returns the id of the new rectification.
pub fn rectify(edit state: State, edit tx: Tx, wanted: RectificationRequest) -> Text {
  id = tx.new_id()
  for vote_id in wanted.void {
    if not error.found(state.votes.read(vote_id, vote => vote.is_void or state.can_void(vote))) {
      fail refusals.of_vote(vote_id, :cannot_void)
    }
  }

  void_votes(edit state.votes, wanted.void, id)
  seats = replace_terms(edit state.members, wanted.seats)
  rolls = replace_rolls(edit state.votes, state.members, wanted.rolls, id)
  rectification = Rectification {
    reason: wanted.reason,
    clerk: tx.user_id,
    at: tx.now,
    rolls,
    void: wanted.void,
    seats,
  }

  if vote_contradicted_by(state.votes, rectification) is some(vote_id) {
    fail refusals.of_vote(vote_id, :contradicts_vote)
  }

  state.rectifications.insert(id, rectification)
  id
}

// Fails unless there's such a vote, and it isn't void.
fn standing_vote(votes: Votes, id: Str) -> Vote {
  vote = error.found(votes.get(id))
  if vote.is_void { fail refusals.of_vote(id, :already_void) }
  vote
}

fn void_votes(edit votes: Votes, ids: [Text], rectification_id: Str) {
  for id in ids {
    var vote = standing_vote(votes, id)
    vote.is_void = true
    vote.rectifications.push(rectification_id)
    votes.put(id, vote)
  }
}

fn replace_terms(edit members: Members, wanted: [TrueTerms]) -> List<SeatChange> {
  var changes = List<SeatChange>()
  for entry in wanted {
    var member = error.found(members.get(entry.member))
    was = replace(edit member.terms, entry.terms)
    members.put(entry.member, member)
    changes.push(SeatChange { member: entry.member, terms: entry.terms, was })
  }

  changes
}

fn replace_rolls(
  edit votes: Votes,
  members: Members,
  wanted: [TrueRoll],
  rectification_id: Str,
) -> List<RollChange> {
  var changes = List<RollChange>()
  for entry in wanted {
    var vote = standing_vote(votes, entry.vote)
    check_roll(vote, entry, seated_on(members, vote.date))
    was = replace(edit vote.roll, entry.roll)
    vote.rectifications.push(rectification_id)
    votes.put(entry.vote, vote)
    changes.push(RollChange { vote: entry.vote, roll: entry.roll, was })
  }

  changes
}

fn check_roll(vote: Vote, wanted: TrueRoll, seated: Set<Text>) {
  TrueRoll { vote: id, roll } = wanted
  if seated.is_empty() { fail refusals.of_vote(id, :nobody_seated) }
  if roll.miscount(seated) is some(miscount) { fail refusals.of_miscount(miscount, vote_id: id) }
  if roll.carries() != vote.roll.carries() { fail refusals.of_vote(id, :outcome_changed) }
  if roll.is_same_as(vote.roll) { fail refusals.of_vote(id, :no_change) }
}
