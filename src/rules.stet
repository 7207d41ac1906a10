// What every change to the stored data has to follow. Each part in rules/ has one subject's rules,
// and then its invariants.
//
// A rule looks only at the rows that a change touches. It's tested as each change ends, and is
// proved for every route, including any that's added later. An invariant says what the rules add up
// to for the whole register. It's never run, but it's proved of a new register and of every change.
part of state

pub State is saved_state.Stored {
  // A token may be revoked while a request that used it is waiting for its turn.
  fn check_caller(self, user: saved_state.AppUser, _now: Moment) {
    hash = user.key_hash else return
    if @token_holder(hash) is none { fail refusals.of(:token_revoked) }
  }

  fn rules(before: State, after: State, edit tx: Tx) {
    // A new table won't compile until it's listed here. Give it a rule.
    State {
      members: _,
      token_hashes: _,
      meetings: _,
      votes: _,
      rectifications: _,
      minutes: _,
      versions: _,
      proposals: _,
    } = after

    // These three span the tables. At least one has to stay here, since it's only by having a
    // `proved require` of its own that this function passes the others on to the routes.
    may_keep_record = tx.role >= clerk_role or leaves_record_alone(before, after)
    kept_only_clerks = tx.keeps_rule("only a clerk keeps the record", may_keep_record)
    proved require kept_only_clerks

    kept_only_members =
      tx.keeps_rule("only a seated member proposes", is_proposed_by_member(before, after, tx))
    proved require kept_only_members

    kept_history = tx.keeps_rule("what was recorded is never changed", only_adds(before, after))
    proved require kept_history

    // The log names the first rule that's broken.
    keep_rules_on_minutes(before, after, edit tx)
    keep_rules_on_proposals(before, after, edit tx)
    keep_rules_on_votes(before, after, edit tx)
    keep_rules_on_rectifications(before, after, edit tx)
    keep_rules_on_members_and_meetings(before, after, edit tx)

    // These come last, since their proofs draw on the rules of every subject. Each tests
    // `tx.skips_proof` itself, because a `proved require` that opened a function would have to be
    // proved here, for any change at all, and not just for those that the routes make.
    keep_invariants_of_minutes(before, after, tx)
    keep_invariants_of_proposals(before, after, tx)
    keep_invariants_of_votes(before, after, tx)
    keep_invariants_of_rectifications(before, after, tx)
    keep_invariants_of_members_and_meetings(before, after, tx)
  }
}

fn leaves_record_alone(before: State, after: State) -> Bool {
  after.members.all_changes(before.members, (_, _, _) => false)
    and after.token_hashes.all_changes(before.token_hashes, (_, _, _) => false)
    and after.meetings.all_changes(before.meetings, (_, _, _) => false)
    and after.votes.all_changes(before.votes, (_, _, _) => false)
    and after.rectifications.all_changes(before.rectifications, (_, _, _) => false)
    and after.minutes.all_changes(before.minutes, (_, _, _) => false)
    and after.versions.all_changes(before.versions, (_, _, _) => false)
}

fn is_proposed_by_member(before: State, after: State, tx: Tx) -> Bool {
  after.proposals.all_changes(before.proposals, (_, _, new) => {
    proposal = new else return true
    tx.role < clerk_role
      and proposal.member_id == tx.user_id
      and has_seat(before.members.get(tx.user_id), time.date(tx.now))
  })
}

fn only_adds(before: State, after: State) -> Bool {
  after.votes.all_changes(before.votes, (_, old_vote, new_vote) => {
    was = old_vote else return true
    new_vote is some(now) and is_same_vote(was, now)
  })
    and after.rectifications.all_old_rows(before.rectifications, _ => false)
    and after.versions.all_old_rows(before.versions, _ => false)
    and after.proposals.all_old_rows(before.proposals, _ => false)
}

// Whether they agree in all that not even a rectification may change.
pub fn is_same_vote(was: Vote, now: Vote) -> Bool {
  now.meeting_id == was.meeting_id
    and now.date == was.date
    and now.subject == was.subject
    and now.roll.carries() == was.roll.carries()
    and now.entered_by == was.entered_by
    and now.entered_at == was.entered_at
}
