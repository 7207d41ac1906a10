// The rules on amendments and corrections: how they're proposed, and how they stop being open.
part of state

fn keep_rules_on_proposals(before: State, after: State, edit tx: Tx) {
  kept_quote =
    tx.keeps_rule("a proposal quotes the current version", quotes_current_version(before, after))
  proved require kept_quote

  kept_allowance = tx.keeps_rule(
    "a member stores no more than their allowance",
    keeps_to_allowances(before, after, tx),
  )
  proved require kept_allowance

  kept_stage = tx.keeps_rule(
    "drafts are amended and approved, and approved minutes are corrected",
    suits_stage_of_minutes(before, after),
  )
  proved require kept_stage

  kept_wait =
    tx.keeps_rule("approval waits for open amendments", waits_for_amendments(before, after))
  proved require kept_wait

  kept_open =
    tx.keeps_rule("only a vote outdates an amendment", outdates_only_by_vote(before, after))
  proved require kept_open

  kept_lapse =
    tx.keeps_rule("only a late, open amendment lapses", lapses_only_late_amendments(before, after))
  proved require kept_lapse
}

fn quotes_current_version(before: State, after: State) -> Bool {
  after.proposals.all_changes(before.proposals, (key, _, new) => {
    proposal = new else return true
    minutes = after.minutes.get(key.0) else return false
    proposal.version == minutes.current.number
      and minutes.current.passages.has(proposal.change.target)
  })
}

// Proposals are all that a member can store. A false date would spend another month's allowance.
fn keeps_to_allowances(before: State, after: State, tx: Tx) -> Bool {
  after.proposals.all_changes(before.proposals, (_, _, new) => {
    proposal = new else return true
    proposal.proposed_at == tx.now and after.is_within_allowance(proposal)
  })
}

// This covers the votes that are lost too, and so each of those has a subject that exists.
fn suits_stage_of_minutes(before: State, after: State) -> Bool {
  after.proposals.all_changes(before.proposals, (key, _, new) => {
    proposal = new else return true
    kind_in_order(after, key.0) == proposal.kind
  })
    and all_entered_votes(before, after, (_, vote) => {
      match vote.subject {
        :motion(_) => true
        :proposal(it) => before.proposals.get((it.minutes_of, it.id)) is some(proposal)
          and kind_in_order(before, it.minutes_of) == proposal.kind
        :approval(it) => before.versions.has((it.minutes_of, it.version))
          and kind_in_order(before, it.minutes_of) == Kind.amendment
      }
    })
}

// Returns the kind of proposal that may change these minutes, or none if there are no minutes.
fn kind_in_order(state: State, meeting_id: Str) -> Kind? {
  minutes = try state.minutes.get(meeting_id)
  if minutes.approval is none { Kind.amendment } else { Kind.correction }
}

fn waits_for_amendments(before: State, after: State) -> Bool {
  after.minutes.all_changes(before.minutes, (id, was, new) => {
    now = new else return true
    if was?.approval == now.approval { return true }
    approval = now.approval else return false
    subject_carried_by(before, after, approval.decision) is some(:approval(voted_on))
      and not before.has_open_proposal(id, now, except: voted_on.lapsing)
  })
}

fn outdates_only_by_vote(before: State, after: State) -> Bool {
  after.minutes.all_changes(before.minutes, (id, old_minutes, new_minutes) => {
    was = old_minutes else return true
    now = new_minutes else return false
    if now.current.origin is :adopted(_) { return true }
    not before.would_outdate_proposal(id, was.current.passages, now.current.passages)
  })
}

// This covers the votes that are lost too.
fn lapses_only_late_amendments(before: State, after: State) -> Bool {
  all_entered_votes(before, after, (_, vote) => {
    :approval(approval) = vote.subject else return true
    minutes = before.minutes.get(approval.minutes_of) else return false
    before.can_lapse(approval, minutes, vote.date)
  })
}

// The invariants that these rules add up to.
fn keep_invariants_of_proposals(before: State, after: State, tx: Tx) {
  if tx.skips_proof { return }

  proved require if before.has_whole_histories() and before.has_true_quotes() {
    after.has_true_quotes()
  }

  proved require if before.has_whole_histories()
      and before.has_true_quotes()
      and before.never_revives_passages()
      and before.leaves_no_amendment_open() {
    after.leaves_no_amendment_open()
  }

  proved require if before.has_whole_histories() and before.silences_no_proposal() {
    after.silences_no_proposal()
  }

  proved require if before.never_lapses_timely_amendment() { after.never_lapses_timely_amendment() }
}

pub proof fn new_state_has_sound_proposals() {
  claim State {}.has_true_quotes()
  claim State {}.leaves_no_amendment_open()
  claim State {}.silences_no_proposal()
  claim State {}.never_lapses_timely_amendment()
}

// Each proposal quotes a passage of the version that it names, and corrections are only of
// approved minutes.
spec fn State.has_true_quotes(self) -> Bool {
  every id: Text, proposal_id: Text {
    if @proposals.row((id, proposal_id)) is some(proposal) {
      @shows(id, proposal.version, proposal.change.target)
        and (proposal.kind is :amendment or @minutes.row(id)?.approval is not none)
    }
  }
}

// No amendment is ever left waiting on approved minutes, where it could get no vote.
spec fn State.leaves_no_amendment_open(self) -> Bool {
  every id: Text, proposal_id: Text {
    if @proposals.row((id, proposal_id)) is some(proposal)
        and proposal.kind is :amendment
        and @minutes.row(id) is some(minutes)
        and minutes.approval is not none {
      @is_decided((id, proposal_id))
        or not minutes.current.passages.has(proposal.change.target)
        or @is_lapsed(minutes, proposal_id)
    }
  }
}

// A proposal that has had no vote still has its passage, unless a vote took that away. So once
// minutes are approved, each amendment was voted on, was outdated by an adopted one, or has lapsed.
spec fn State.silences_no_proposal(self) -> Bool {
  every id: Text, proposal_id: Text {
    if @proposals.row((id, proposal_id)) is some(proposal) and not @is_decided((id, proposal_id)) {
      @minutes.row(id) is some(minutes)
        and (minutes.current.passages.has(proposal.change.target)
          or any number: Int { @was_voted_out(id, number, proposal.change.target) })
    }
  }
}

// Whether this version was adopted by a vote, and lacks a passage that the one before it had.
spec fn State.was_voted_out(self, meeting_id: Text, number: Int, passage: Passage) -> Bool {
  @versions.row((meeting_id, number)) is some(version)
    and version.origin is :adopted(_)
    and not version.passages.has(passage)
    and @shows(meeting_id, number - 1, passage)
}

// No vote names as lapsing a correction, or an amendment that was sent before its meeting's date.
spec fn State.never_lapses_timely_amendment(self) -> Bool {
  every vote_id: Text, proposal_id: Text {
    if @votes.row(vote_id) is some(vote)
        and vote.subject is :approval(it)
        and it.lapsing.has(proposal_id) {
      @is_late_for((it.minutes_of, proposal_id), vote.date)
    }
  }
}
