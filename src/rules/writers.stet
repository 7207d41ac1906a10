// Who may write, and what nobody may rewrite.
part of state

fn keep_rules_on_writers(before: State, after: State, edit tx: Tx) {
  may_keep_record = tx.role >= clerk_role or leaves_record_alone(before, after)
  kept_only_clerks = tx.keeps_rule("only a clerk keeps the record", may_keep_record)
  proved require kept_only_clerks

  kept_only_members =
    tx.keeps_rule("only a seated member proposes", is_proposed_by_member(before, after, tx))
  proved require kept_only_members

  kept_history = tx.keeps_rule("what was recorded is never changed", only_adds(before, after))
  proved require kept_history
}

fn leaves_record_alone(before: State, after: State) -> Bool {
  after.members.all_changes(before.members, (_, _, _) => false)
    and after.token_hashes.all_changes(before.token_hashes, (_, _, _) => false)
    and after.meetings.all_changes(before.meetings, (_, _, _) => false)
    and after.votes.all_changes(before.votes, (_, _, _) => false)
    and after.rectifications.all_changes(before.rectifications, (_, _, _) => false)
    and after.minutes.all_changes(before.minutes, (_, _, _) => false)
    and after.versions.all_changes(before.versions, (_, _, _) => false)
}

fn is_proposed_by_member(before: State, after: State, tx: Tx) -> Bool {
  after.proposals.all_changes(before.proposals, (_, _, new) => {
    proposal = new else return true
    tx.role < clerk_role
      and proposal.member_id == tx.user_id
      and has_seat(before.members.get(tx.user_id), time.date(tx.now))
  })
}

fn only_adds(before: State, after: State) -> Bool {
  after.votes.all_changes(before.votes, (_, old_vote, new_vote) => {
    was = old_vote else return true
    new_vote is some(now) and is_same_vote(was, now)
  })
    and after.rectifications.all_old_rows(before.rectifications, _ => false)
    and after.versions.all_old_rows(before.versions, _ => false)
    and after.proposals.all_old_rows(before.proposals, _ => false)
}

// Whether they agree in all that not even a rectification may change.
pub fn is_same_vote(was: Vote, now: Vote) -> Bool {
  now.meeting_id == was.meeting_id
    and now.date == was.date
    and now.subject == was.subject
    and now.roll.carries() == was.roll.carries()
    and now.entered_by == was.entered_by
    and now.entered_at == was.entered_at
}
