// Checking a rectification, and carrying it out.
import error
import time { Date }
import server/saved_state { Tx }
import ./rectification {
  Rectification, RectificationRequest, RollChange, SeatChange, TrueRoll, TrueTerms,
}
import ./refusals
import ./roll { Roll }
import ./state { is_same_vote, Members, seated_on, State, vote_contradicted_by, Votes }
import ./vote { Vote }

// Returns the id of the new rectification.
pub fn rectify(edit state: State, edit tx: Tx, wanted: RectificationRequest) -> Text {
  claim if succeeds {
    state.rectifications.row(result) is some(saved)
      and saved.reason == wanted.reason
      and saved.void == wanted.void
      and saved.disputed == wanted.disputed
      and has_rolls_as_sent(saved.rolls, wanted.rolls)
      and has_terms_as_sent(saved.seats, wanted.seats)
  }

  proof names_each_once(wanted)
  id = tx.new_id()

  // A vote that's already void passes here, and `mark_votes` refuses it. So a 404 or `cannot_void`
  // for any vote in the list comes before `already_void`. The store's rules are no longer proved if
  // this loop moves to a function of its own, even one with a claim.
  for vote_id in wanted.void {
    if not error.found(state.votes.read(vote_id, vote => vote.is_void or state.can_void(vote))) {
      fail refusals.of_vote(vote_id, :cannot_void)
    }
  }

  mark_votes(edit state.votes, wanted.void, :void, id)
  mark_votes(edit state.votes, wanted.disputed, :disputed, id)
  seats = replace_terms(edit state.members, wanted.seats)
  rolls = replace_rolls(edit state.votes, state.members, wanted.rolls, id)
  rectification = Rectification {
    reason: wanted.reason,
    clerk: tx.user_id,
    at: tx.now,
    rolls,
    void: wanted.void,
    disputed: wanted.disputed,
    seats,
  }

  if vote_contradicted_by(state.votes, rectification) is some(vote_id) {
    fail refusals.of_vote(vote_id, :contradicts_vote)
  }

  state.rectifications.insert(id, rectification)
  id
}

proof fn names_each_once(wanted: RectificationRequest) {
  claim wanted.rolls.all_distinct(it => it.vote)
  claim wanted.void.all_distinct(id => id)
  claim wanted.disputed.all_distinct(id => id)
  claim every id in wanted.disputed {
    every it in wanted.rolls { it.vote != id }
  }

  claim wanted.seats.all_distinct(it => it.member)
}

// Fails unless there's such a vote, and it isn't void.
fn standing_vote(votes: Votes, id: Str) -> Vote {
  vote = error.found(votes.get(id))
  if vote.is_void { fail refusals.of_vote(id, :already_void) }
  vote
}

type Mark = void | disputed

fn mark_votes(edit votes: Votes, ids: [Text], mark: Mark, rectification_id: Str) {
  proved require ids.all_distinct(id => id)
  claim if succeeds { has_marked(old votes, votes, ids, mark, rectification_id) }

  for at, id in ids {
    invariant has_marked(old votes, votes, ids[..at], mark, rectification_id)

    var vote = standing_vote(votes, id)
    match mark {
      :void => vote.is_void = true
      :disputed => vote.is_disputed = true
    }

    vote.rectifications.push(rectification_id)
    votes.put(id, vote)
  }
}

fn replace_terms(edit members: Members, wanted: [TrueTerms]) -> List<SeatChange> {
  proved require wanted.all_distinct(it => it.member)
  claim if succeeds { has_terms_as_sent(result, wanted) }
  claim if succeeds { has_replaced_terms(old members, members, result) }

  var changes = List<SeatChange>()
  for entry in wanted {
    var member = error.found(members.get(entry.member))
    was = replace(edit member.terms, entry.terms)
    members.put(entry.member, member)
    changes.push(SeatChange { member: entry.member, terms: entry.terms, was })
  }

  changes
}

fn replace_rolls(
  edit votes: Votes,
  members: Members,
  wanted: [TrueRoll],
  rectification_id: Str,
) -> List<RollChange> {
  proved require wanted.all_distinct(it => it.vote)
  claim if succeeds { has_rolls_as_sent(result, wanted) }
  claim if succeeds {
    has_replaced_rolls(old votes, votes, members, result, rectification_id)
  }

  var changes = List<RollChange>()
  for at, entry in wanted {
    invariant has_rolls_as_sent(changes, wanted[..at])
    invariant has_replaced_rolls(old votes, votes, members, changes, rectification_id)

    var vote = standing_vote(votes, entry.vote)
    check_roll(vote, entry, seated_on(members, vote.date))
    was = replace(edit vote.roll, entry.roll)
    vote.rectifications.push(rectification_id)
    votes.put(entry.vote, vote)
    changes.push(RollChange { vote: entry.vote, roll: entry.roll, was })
  }

  changes
}

fn check_roll(vote: Vote, wanted: TrueRoll, seated: Set<Text>) {
  TrueRoll { vote: id, roll } = wanted
  if seated.is_empty() { fail refusals.of_vote(id, :nobody_seated) }
  if roll.miscount(seated) is some(miscount) { fail refusals.of_miscount(miscount, vote_id: id) }
  if roll.carries() != vote.roll.carries() { fail refusals.of_vote(id, :outcome_changed) }
  if roll.is_same_as(vote.roll) { fail refusals.of_vote(id, :same_roll) }
}

spec fn has_rolls_as_sent(changes: [RollChange], wanted: [TrueRoll]) -> Bool {
  changes.size == wanted.size and every at in 0..wanted.size {
    changes[at].vote == wanted[at].vote and changes[at].roll == wanted[at].roll
  }
}

spec fn has_terms_as_sent(changes: [SeatChange], wanted: [TrueTerms]) -> Bool {
  changes.size == wanted.size and every at in 0..wanted.size {
    changes[at].member == wanted[at].member and changes[at].terms == wanted[at].terms
  }
}

// These three say exactly what each step does to its table, which the rules' proofs rely on.
spec fn has_marked(
  before: Votes,
  after: Votes,
  ids: [Text],
  mark: Mark,
  rectification_id: Text,
) -> Bool {
  every id: Text {
    if ids.has(id) {
      before.row(id) is some(was)
        and after.row(id) is some(now)
        and is_rectified(was, now, rectification_id)
        and now.is_void == (mark is :void)
        and now.is_disputed == (was.is_disputed or mark is :disputed)
        and now.roll == was.roll
    } else {
      after.row(id) == before.row(id)
    }
  }
}

spec fn has_replaced_terms(before: Members, after: Members, changes: [SeatChange]) -> Bool {
  every id: Text {
    after.row(id) == before.row(id) or any it in changes { it.member == id }
  }
    and every it in changes {
      before.row(it.member) is some(was)
        and after.row(it.member) is some(now)
        and was.terms == it.was
        and now.terms == it.terms
        and now.name == was.name
        and now.former_names == was.former_names
    }
}

spec fn has_replaced_rolls(
  before: Votes,
  after: Votes,
  members: Members,
  changes: [RollChange],
  rectification_id: Text,
) -> Bool {
  every id: Text {
    after.row(id) == before.row(id) or any it in changes { it.vote == id }
  }
    and every it in changes {
      before.row(it.vote) is some(was)
        and after.row(it.vote) is some(now)
        and is_rectified(was, now, rectification_id)
        and not now.is_void
        and now.is_disputed == was.is_disputed
        and was.roll == it.was
        and now.roll == it.roll
        and it.roll != it.was
        and adds_up(it.roll, members, was.date)
    }
}

spec fn is_rectified(was: Vote, now: Vote, rectification_id: Text) -> Bool {
  is_same_vote(was, now)
    and not was.is_void
    and now.rectifications == was.rectifications + [rectification_id]
}

spec fn adds_up(roll: Roll, members: Members, date: Date) -> Bool {
  every id: Text {
    roll.times_counted(id)
      == if members.row(id) is some(member) and member.is_seated_on(date) { 1 } else { 0 }
  }
}
