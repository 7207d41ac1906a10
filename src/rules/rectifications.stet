// The rules on rectifications, which are the only way to change a recorded vote.
part of state

fn keep_rules_on_rectifications(before: State, after: State, edit tx: Tx) {
  kept_trail =
    tx.keeps_rule("a vote changes only by a rectification", changes_votes_openly(before, after))
  proved require kept_trail

  kept_account = tx.keeps_rule(
    "a rectification says what was done",
    records_true_rectifications(before, after, tx),
  )
  proved require kept_account

  kept_undoable =
    tx.keeps_rule("only a vote that can be undone is voided", voids_only_undoable(before, after))
  proved require kept_undoable

  kept_apart =
    tx.keeps_rule("a rectification leaves the minutes alone", rectifies_no_minutes(before, after))
  proved require kept_apart
}

// A vote that's edited gains the id of a new rectification, which shows the edit.
fn changes_votes_openly(before: State, after: State) -> Bool {
  after.votes.all_changes(before.votes, (vote_id, old_vote, new_vote) => {
    now = new_vote else return false
    was = old_vote
      else return now.rectifications.is_empty() and not (now.is_void or now.is_disputed)
    id = now.rectifications.last() else return false
    shows_edit = after.rectifications.read(id, made => {
      if made.disputed.has(vote_id) {
        return now.is_disputed and not now.is_void and now.roll == was.roll
      }

      if now.is_disputed != was.is_disputed { return false }
      if now.is_void { return made.void.has(vote_id) and now.roll == was.roll }
      made.rolls.any(it => it.vote == vote_id and it.was == was.roll and it.roll == now.roll)
    })

    shows_edit == true
      and not was.is_void
      and not before.rectifications.has(id)
      and now.rectifications == was.rectifications + [id]
  })
}

// It has its own clerk and time, and all that it lists was done along with it.
fn records_true_rectifications(before: State, after: State, tx: Tx) -> Bool {
  after.rectifications.all_changes(before.rectifications, (id, _, new) => {
    made = new else return false
    made.clerk == tx.user_id
      and made.at == tx.now
      and made.rolls.all(it => replaces_roll(before, after, it, id))
      and made.void.all(vote_id => {
        after.votes.read(vote_id, vote => vote.is_void and vote.rectifications.has(id)) == true
      })
      and made.disputed.all(vote_id => {
        after.votes.read(vote_id, vote => vote.is_disputed and vote.rectifications.has(id)) == true
      })
      and made.seats.all(it => replaces_terms(before, after, it))
  })
}

fn replaces_roll(before: State, after: State, change: RollChange, rectification_id: Str) -> Bool {
  has_new_roll = after.votes.read(change.vote, vote => {
    vote.roll == change.roll and vote.rectifications.has(rectification_id)
  })

  has_new_roll == true
    and before.votes.read(change.vote, vote => vote.roll == change.was) == true
    and change.roll != change.was
}

fn replaces_terms(before: State, after: State, change: SeatChange) -> Bool {
  before.members.get(change.member)?.terms == change.was
    and after.members.get(change.member)?.terms == change.terms
}

fn voids_only_undoable(before: State, after: State) -> Bool {
  after.votes.all_changes(before.votes, (_, _, new) => {
    vote = new else return true
    not vote.is_void or before.can_void(vote)
  })
}

fn rectifies_no_minutes(before: State, after: State) -> Bool {
  after.rectifications.all_changes(before.rectifications, (_, _, _) => false)
    or (after.minutes.all_changes(before.minutes, (_, _, _) => false)
      and after.versions.all_changes(before.versions, (_, _, _) => false))
}

// The invariants that these rules add up to.
fn keep_invariants_of_rectifications(before: State, after: State, tx: Tx) {
  if tx.skips_proof { return }

  proved require loses_no_roll(before, after)
  proved require keeps_every_outcome(before, after)
  proved require if before.explains_every_void() { after.explains_every_void() }
  proved require if before.shows_every_dispute() { after.shows_every_dispute() }
  proved require if before.explains_every_dispute() { after.explains_every_dispute() }
}

pub proof fn new_state_has_sound_rectifications() {
  claim State {}.explains_every_void()
  claim State {}.shows_every_dispute()
  claim State {}.explains_every_dispute()
}

// Any roll that a vote had ever had before a change can still be read after it, either on the vote
// or on a rectification that the vote lists.
spec fn loses_no_roll(before: State, after: State) -> Bool {
  every vote_id: Text, roll: Roll {
    if before.shows_roll(vote_id, roll) { after.shows_roll(vote_id, roll) }
  }
}

spec fn State.shows_roll(self, vote_id: Text, roll: Roll) -> Bool {
  @votes.row(vote_id) is some(vote)
    and (vote.roll == roll or any id: Text {
      vote.rectifications.has(id)
        and @rectifications.row(id) is some(made)
        and any it in made.rolls { it.vote == vote_id and it.was == roll }
    })
}

// A vote that was shown as carried or as lost always will be.
spec fn keeps_every_outcome(before: State, after: State) -> Bool {
  every id: Text {
    if before.votes.row(id) is some(was) {
      after.votes.row(id) is some(now) and now.roll.carries() == was.roll.carries()
    }
  }
}

// A void vote's last rectification is the one that voided it, and so says who did, when and why.
spec fn State.explains_every_void(self) -> Bool {
  every vote_id: Text {
    if @votes.row(vote_id) is some(vote) and vote.is_void {
      vote.rectifications.last() is some(id)
        and @rectifications.row(id) is some(made)
        and made.void.has(vote_id)
    }
  }
}

// Each vote that a rectification has ever disputed is still marked so, and lists it.
spec fn State.shows_every_dispute(self) -> Bool {
  every vote_id: Text, id: Text {
    if @disputes(id, vote_id) {
      @votes.row(vote_id) is some(vote) and vote.is_disputed and vote.rectifications.has(id)
    }
  }
}

// No other vote is marked as disputed.
spec fn State.explains_every_dispute(self) -> Bool {
  every vote_id: Text {
    if @votes.row(vote_id) is some(vote) and vote.is_disputed {
      any id: Text { vote.rectifications.has(id) and @disputes(id, vote_id) }
    }
  }
}

spec fn State.disputes(self, rectification_id: Text, vote_id: Text) -> Bool {
  @rectifications.row(rectification_id) is some(made) and made.disputed.has(vote_id)
}
