// Checking a rectification, and carrying it out.
import error
import server/saved_state { Tx }
import ./rectification { Rectification, RectificationRequest, RollChange, TrueRoll }
import ./refusals
import ./state { Members, seated_on, State, Votes }
import ./vote { Vote }

// Returns the id of the new rectification.
pub fn rectify(edit state: State, edit tx: Tx, wanted: RectificationRequest) -> Text {
  id = tx.new_id()
  rolls = replace_rolls(edit state.votes, state.members, wanted.rolls, id)
  rectification = Rectification { reason: wanted.reason, clerk: tx.user_id, at: tx.now, rolls }
  state.rectifications.insert(id, rectification)
  id
}

fn replace_rolls(
  edit votes: Votes,
  members: Members,
  wanted: [TrueRoll],
  rectification_id: Str,
) -> List<RollChange> {
  var changes = List<RollChange>()
  for entry in wanted {
    var vote = error.found(votes.get(entry.vote))
    check_roll(vote, entry, seated_on(members, vote.date))
    was = replace(edit vote.roll, entry.roll)
    vote.rectifications.push(rectification_id)
    votes.put(entry.vote, vote)
    changes.push(RollChange { vote: entry.vote, roll: entry.roll, was })
  }

  changes
}

fn check_roll(vote: Vote, wanted: TrueRoll, seated: Set<Text>) {
  TrueRoll { vote: id, roll } = wanted
  if seated.is_empty() { fail refusals.of_vote(id, :nobody_seated) }
  if roll.miscount(seated) is some(miscount) { fail refusals.of_miscount(miscount, vote_id: id) }
  if roll.carries() != vote.roll.carries() { fail refusals.of_vote(id, :outcome_changed) }
  if roll.is_same_as(vote.roll) { fail refusals.of_vote(id, :no_change) }
}
