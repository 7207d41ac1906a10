// The rules on minutes: their versions, their wording, their approval and their passages' ids.
part of state

fn keep_rules_on_minutes(before: State, after: State, edit tx: Tx) {
  kept_versions = tx.keeps_rule("every version is stored", stores_versions(before, after))
  proved require kept_versions

  kept_sequence =
    tx.keeps_rule("each version follows the one before", versions_follow_on(before, after))
  proved require kept_sequence

  kept_wording = tx.keeps_rule(
    "amended wording changes only as a vote decided",
    words_follow_votes(before, after),
  )
  proved require kept_wording

  kept_approval = tx.keeps_rule(
    "only a vote that carries approves minutes",
    approvals_follow_votes(before, after),
  )
  proved require kept_approval

  kept_approved = tx.keeps_rule(
    "only a later correction changes approved minutes",
    keeps_approved_minutes(before, after),
  )
  proved require kept_approved

  kept_ids = tx.keeps_rule("a passage's id is never used again", gives_new_ids(before, after))
  proved require kept_ids

  // This holds only if the earlier passages had different ids too, so its proof assumes that.
  has_distinct_ids = gives_distinct_ids(before, after)
  tx.guard_rule("no two passages share an id", has_distinct_ids)
  if not tx.skips_proof {
    proved require if before.tells_passages_apart() { has_distinct_ids }
  }
}

fn stores_versions(before: State, after: State) -> Bool {
  after.minutes.all_changes(before.minutes, (id, was, new) => {
    now = new else return false
    was?.current == now.current or after.versions.get((id, now.current.number)) == now.current
  })
}

// The current version only moves on by one, and no other version is ever stored.
fn versions_follow_on(before: State, after: State) -> Bool {
  after.minutes.all_changes(before.minutes, (_, was, new) => {
    now = new else return false
    was?.current == now.current or now.current.number == (was?.current.number else 0) + 1
  })
    and after.versions.all_changes(before.versions, (key, _, new) => {
      version = new else return false
      version.number == key.1 and after.minutes.get(key.0)?.current == version
    })
}

fn words_follow_votes(before: State, after: State) -> Bool {
  after.minutes.all_changes(before.minutes, (id, old_minutes, new_minutes) => {
    now = new_minutes else return false
    was = old_minutes else return now.current.origin is :clerk(_)
    if now.current == was.current { return true }
    :adopted(decision) = now.current.origin else return was.current.origin is :clerk(_)
    proposal = proposal_adopted_by(before, after, id, decision) else return false
    proposal.change.applied_to(was.current.passages, was.last_passage_id) == now.current.passages
  })
}

fn approvals_follow_votes(before: State, after: State) -> Bool {
  after.minutes.all_changes(before.minutes, (id, was, now) => {
    if was?.approval == now?.approval { return true }
    approval = now?.approval else return false
    subject_carried_by(before, after, approval.decision) is some(:approval(voted_on))
      and voted_on.minutes_of == id
      and voted_on.version == approval.version
      and was?.current == now?.current
      and now?.current.number == approval.version
  })
}

fn keeps_approved_minutes(before: State, after: State) -> Bool {
  after.minutes.all_changes(before.minutes, (id, was, new) => {
    approval = was?.approval else return true
    now = new else return false
    :adopted(decision) = now.current.origin else return false
    now.approval == approval
      and decision.date > approval.decision.date
      and proposal_adopted_by(before, after, id, decision)?.kind == :correction
  })
}

// Returns the subject of the decision's vote, if that's entered in this change and carries.
fn subject_carried_by(before: State, after: State, decision: Decision) -> Subject? {
  vote = try after.votes.get(decision.vote_id)
  is_new = not before.votes.has(decision.vote_id)
  if is_new and vote.date == decision.date and vote.roll.carries() { vote.subject } else { none }
}

fn proposal_adopted_by(
  before: State,
  after: State,
  meeting_id: Str,
  decision: Decision,
) -> Proposal? {
  :proposal(adopted) = try subject_carried_by(before, after, decision) else return none
  if adopted.minutes_of == meeting_id {
    before.proposals.get((meeting_id, adopted.id))
  } else {
    none
  }
}

fn gives_new_ids(before: State, after: State) -> Bool {
  after.minutes.all_changes(before.minutes, (_, old_minutes, new_minutes) => {
    now = new_minutes else return false
    was = old_minutes else return are_kept_or_new([], 0, now.current.passages, now.last_passage_id)
    are_kept_or_new(
      was.current.passages, was.last_passage_id, now.current.passages, now.last_passage_id,
    )
  })
}

// Whether each passage is just as it was, or else has an id that has been given out since.
fn are_kept_or_new(was: [Passage], old_last_id: Int, now: [Passage], last_id: Int) -> Bool {
  claim result
    == (old_last_id <= last_id
      and every passage in now { was.has(passage) or old_last_id < passage.id <= last_id })

  kept = Set.of(was)
  old_last_id <= last_id
    and now.all(passage => kept.has(passage) or old_last_id < passage.id <= last_id)
}

fn gives_distinct_ids(before: State, after: State) -> Bool {
  after.minutes.all_changes(before.minutes, (_, _, new) => {
    now = new else return true
    wording.has_distinct_ids(now.current.passages)
  })
}
