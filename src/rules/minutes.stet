// The rules on minutes: their versions, their wording, their approval and their passages' ids.
part of state

fn keep_rules_on_minutes(before: State, after: State, edit tx: Tx) {
  kept_versions = tx.keeps_rule("every version is stored", stores_versions(before, after))
  proved require kept_versions

  kept_sequence =
    tx.keeps_rule("each version follows the one before", versions_follow_on(before, after))
  proved require kept_sequence

  kept_wording = tx.keeps_rule(
    "amended wording changes only as a vote decided",
    words_follow_votes(before, after),
  )
  proved require kept_wording

  kept_approval = tx.keeps_rule(
    "only a vote that carries approves minutes",
    approvals_follow_votes(before, after),
  )
  proved require kept_approval

  kept_approved = tx.keeps_rule(
    "only a later correction changes approved minutes",
    keeps_approved_minutes(before, after),
  )
  proved require kept_approved

  kept_ids = tx.keeps_rule("a passage's id is never used again", gives_new_ids(before, after))
  proved require kept_ids

  // This holds only if the earlier passages had different ids too, so its proof assumes that.
  has_distinct_ids = gives_distinct_ids(before, after)
  tx.guard_rule("no two passages share an id", has_distinct_ids)
  if not tx.skips_proof {
    proved require if before.tells_passages_apart() { has_distinct_ids }
  }
}

fn stores_versions(before: State, after: State) -> Bool {
  after.minutes.all_changes(before.minutes, (id, was, new) => {
    now = new else return false
    was?.current == now.current or after.versions.get((id, now.current.number)) == now.current
  })
}

// The current version only moves on by one, and no other version is ever stored.
fn versions_follow_on(before: State, after: State) -> Bool {
  after.minutes.all_changes(before.minutes, (_, was, new) => {
    now = new else return false
    was?.current == now.current or now.current.number == (was?.current.number else 0) + 1
  })
    and after.versions.all_changes(before.versions, (key, _, new) => {
      version = new else return false
      version.number == key.1 and after.minutes.get(key.0)?.current == version
    })
}

fn words_follow_votes(before: State, after: State) -> Bool {
  after.minutes.all_changes(before.minutes, (id, old_minutes, new_minutes) => {
    now = new_minutes else return false
    was = old_minutes else return now.current.origin is :clerk(_)
    if now.current == was.current { return true }
    :adopted(decision) = now.current.origin else return was.current.origin is :clerk(_)
    proposal = proposal_adopted_by(before, after, id, decision) else return false
    proposal.change.applied_to(was.current.passages, was.last_passage_id) == now.current.passages
  })
}

fn approvals_follow_votes(before: State, after: State) -> Bool {
  after.minutes.all_changes(before.minutes, (id, was, now) => {
    if was?.approval == now?.approval { return true }
    approval = now?.approval else return false
    subject_carried_by(before, after, approval.decision) is some(:approval(voted_on))
      and voted_on.minutes_of == id
      and voted_on.version == approval.version
      and was?.current == now?.current
      and now?.current.number == approval.version
  })
}

fn keeps_approved_minutes(before: State, after: State) -> Bool {
  after.minutes.all_changes(before.minutes, (id, was, new) => {
    approval = was?.approval else return true
    now = new else return false
    :adopted(decision) = now.current.origin else return false
    now.approval == approval
      and decision.date > approval.decision.date
      and proposal_adopted_by(before, after, id, decision)?.kind == :correction
  })
}

// Returns the subject of the decision's vote, if that's entered in this change and carries.
fn subject_carried_by(before: State, after: State, decision: Decision) -> Subject? {
  vote = try after.votes.get(decision.vote_id)
  is_new = not before.votes.has(decision.vote_id)
  if is_new and vote.date == decision.date and vote.roll.carries() { vote.subject } else { none }
}

fn proposal_adopted_by(
  before: State,
  after: State,
  meeting_id: Str,
  decision: Decision,
) -> Proposal? {
  :proposal(adopted) = try subject_carried_by(before, after, decision) else return none
  if adopted.minutes_of == meeting_id {
    before.proposals.get((meeting_id, adopted.id))
  } else {
    none
  }
}

fn gives_new_ids(before: State, after: State) -> Bool {
  after.minutes.all_changes(before.minutes, (_, old_minutes, new_minutes) => {
    now = new_minutes else return false
    was = old_minutes else return are_kept_or_new([], 0, now.current.passages, now.last_passage_id)
    are_kept_or_new(
      was.current.passages, was.last_passage_id, now.current.passages, now.last_passage_id,
    )
  })
}

// Whether each passage is just as it was, or else has an id that has been given out since.
fn are_kept_or_new(was: [Passage], old_last_id: Int, now: [Passage], last_id: Int) -> Bool {
  claim result
    == (old_last_id <= last_id
      and every passage in now { was.has(passage) or old_last_id < passage.id <= last_id })

  kept = Set.of(was)
  old_last_id <= last_id
    and now.all(passage => kept.has(passage) or old_last_id < passage.id <= last_id)
}

fn gives_distinct_ids(before: State, after: State) -> Bool {
  after.minutes.all_changes(before.minutes, (_, _, new) => {
    now = new else return true
    wording.has_distinct_ids(now.current.passages)
  })
}

// The invariants that these rules add up to.
fn keep_invariants_of_minutes(before: State, after: State, tx: Tx) {
  if tx.skips_proof { return }

  proved require if before.has_whole_histories() { after.has_whole_histories() }
  proved require if before.tells_passages_apart() { after.tells_passages_apart() }
  proved require if before.has_whole_histories()
      and before.tells_passages_apart()
      and before.never_revives_passages() {
    after.never_revives_passages()
  }

  proved require if before.has_whole_histories()
      and before.has_true_quotes()
      and before.never_revives_passages()
      and before.overwrites_nothing_newer() {
    after.overwrites_nothing_newer()
  }

  proved require if before.has_whole_histories() and before.only_corrects_after_approval() {
    after.only_corrects_after_approval()
  }
}

pub proof fn new_state_has_sound_minutes() {
  claim State {}.has_whole_histories()
  claim State {}.tells_passages_apart()
  claim State {}.never_revives_passages()
  claim State {}.overwrites_nothing_newer()
  claim State {}.only_corrects_after_approval()
}

// Minutes have just the versions from 1 to their current one, each stored under its own number.
spec fn State.has_whole_histories(self) -> Bool {
  every id: Text, number: Int {
    match @versions.row((id, number)) {
      some(version) => version.number == number and 1 <= number <= @version_count(id)
      none => not (1 <= number <= @version_count(id))
    }
  }
    and every id: Text {
      if @minutes.row(id) is some(minutes) {
        @versions.row((id, minutes.current.number)) == minutes.current
      }
    }
}

spec fn State.version_count(self, meeting_id: Text) -> Int {
  @minutes.row(meeting_id)?.current.number else 0
}

// No two of the current passages share an id, and none has an id that's still to be given out.
spec fn State.tells_passages_apart(self) -> Bool {
  every id: Text {
    if @minutes.row(id) is some(minutes) {
      wording.has_ids_up_to(minutes.current.passages, minutes.last_passage_id)
    }
  }
}

pub spec fn State.shows(self, meeting_id: Text, number: Int, passage: Passage) -> Bool {
  @versions.row((meeting_id, number)) is some(version) and version.passages.has(passage)
}

// If any version had the id of a current passage, then every version since has had that passage,
// word for word. So a passage that's reworded or struck never comes back.
spec fn State.never_revives_passages(self) -> Bool {
  every id: Text, number: Int, passage: Passage {
    if @shows(id, number, passage) and @minutes.row(id) is some(minutes) {
      passage.id <= minutes.last_passage_id
        and if minutes.current.passages.any(it => it.id == passage.id) {
          every since in number..=minutes.current.number { @shows(id, since, passage) }
        }
    }
  }
}

// Each adopted version is the one before it with just one proposal's change, whose passage had
// stood untouched ever since the version that its author saw.
spec fn State.overwrites_nothing_newer(self) -> Bool {
  every id: Text, number: Int {
    if @versions.row((id, number)) is some(version) and version.origin is :adopted(decision) {
      @proposal_behind(id, decision) is some(proposal)
        and proposal.version < number
        and every since in proposal.version..number { @shows(id, since, proposal.change.target) }
        and @versions.row((id, number - 1)) is some(previous)
        and proposal.change.turns(previous.passages, version.passages)
    }
  }
}

// The version that a vote approved is still stored, and each one since is a correction that
// carried at a later meeting.
spec fn State.only_corrects_after_approval(self) -> Bool {
  every id: Text {
    if @minutes.row(id)?.approval is some(approval) {
      @subject_behind(approval.decision) is some(:approval(voted_on))
        and voted_on.minutes_of == id
        and voted_on.version == approval.version
        and @versions.row((id, approval.version)) is not none
        and every number: Int {
          if number > approval.version and @versions.row((id, number)) is some(version) {
            version.origin is :adopted(decision)
              and decision.date > approval.decision.date
              and @proposal_behind(id, decision)?.kind == Kind.correction
          }
        }
    }
  }
}

// Returns the subject of the decision's vote, if that's standing, has its date and carried.
spec fn State.subject_behind(self, decision: Decision) -> Subject? {
  vote = try @votes.row(decision.vote_id)
  if vote.date == decision.date and vote.roll.carries() and not vote.is_void {
    vote.subject
  } else {
    none
  }
}

spec fn State.proposal_behind(self, meeting_id: Text, decision: Decision) -> Proposal? {
  :proposal(adopted) = try @subject_behind(decision) else return none
  if adopted.minutes_of == meeting_id { @proposals.row((meeting_id, adopted.id)) } else { none }
}
