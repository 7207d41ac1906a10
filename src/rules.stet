// The rules that every change to the stored data has to follow. They're tested as each change ends,
// and are proved for every route, including any that's added later.
part of state

pub State is saved_state.Stored {
  // A token may be revoked while a request that used it is waiting for its turn.
  fn check_caller(self, user: saved_state.AppUser, _now: Moment) {
    hash = user.key_hash else return
    if @token_holder(hash) is none { fail refusals.of(:token_revoked) }
  }

  fn rules(before: State, after: State, edit tx: Tx) {
    // A new table won't compile until it's listed here. Give it a rule.
    State {
      members: _,
      token_hashes: _,
      meetings: _,
      votes: _,
      rectifications: _,
      minutes: _,
      versions: _,
      proposals: _,
    } = after

    may_keep_record = tx.role >= clerk_role or leaves_record_alone(before, after)
    kept_only_clerks = tx.keeps_rule("only a clerk keeps the record", may_keep_record)
    proved require kept_only_clerks

    kept_only_members =
      tx.keeps_rule("only a seated member proposes", is_proposed_by_member(before, after, tx))
    proved require kept_only_members

    kept_history = tx.keeps_rule("what was recorded is never changed", only_adds(before, after))
    proved require kept_history

    kept_versions = tx.keeps_rule("every version is stored", stores_versions(before, after))
    proved require kept_versions

    kept_sequence =
      tx.keeps_rule("each version follows the one before", versions_follow_on(before, after))
    proved require kept_sequence

    kept_count = tx.keeps_rule("a vote counts each seated member once", votes_add_up(before, after))
    proved require kept_count

    kept_footing = tx.keeps_rule(
      "the seats and the meeting behind a vote stay fixed",
      keeps_footing_of_votes(before, after),
    )
    proved require kept_footing

    kept_trail =
      tx.keeps_rule("a vote changes only by a rectification", changes_votes_openly(before, after))
    proved require kept_trail

    kept_account = tx.keeps_rule(
      "a rectification says what was done",
      records_true_rectifications(before, after, tx),
    )
    proved require kept_account

    kept_undoable =
      tx.keeps_rule("only a vote that can be undone is voided", voids_only_undoable(before, after))
    proved require kept_undoable

    kept_apart =
      tx.keeps_rule("a rectification leaves the minutes alone", rectifies_no_minutes(before, after))
    proved require kept_apart

    kept_wording = tx.keeps_rule(
      "amended wording changes only as a vote decided",
      words_follow_votes(before, after),
    )
    proved require kept_wording

    kept_approval = tx.keeps_rule(
      "only a vote that carries approves minutes",
      approvals_follow_votes(before, after),
    )
    proved require kept_approval

    kept_approved = tx.keeps_rule(
      "only a later correction changes approved minutes",
      keeps_approved_minutes(before, after),
    )
    proved require kept_approved

    kept_effect =
      tx.keeps_rule("a vote that carries takes effect", votes_take_effect(before, after))
    proved require kept_effect

    kept_ids = tx.keeps_rule("a passage's id is never used again", gives_new_ids(before, after))
    proved require kept_ids

    kept_quote =
      tx.keeps_rule("a proposal quotes the current version", quotes_current_version(before, after))
    proved require kept_quote

    kept_stage = tx.keeps_rule(
      "drafts are amended and approved, and approved minutes are corrected",
      suits_stage_of_minutes(before, after),
    )
    proved require kept_stage

    kept_wait =
      tx.keeps_rule("approval waits for open amendments", waits_for_amendments(before, after))
    proved require kept_wait

    kept_open =
      tx.keeps_rule("only a vote outdates an amendment", outdates_only_by_vote(before, after))
    proved require kept_open

    kept_lapse = tx.keeps_rule(
      "only a late, open amendment lapses",
      lapses_only_late_amendments(before, after),
    )
    proved require kept_lapse

    kept_order =
      tx.keeps_rule("a vote is dated after what it acts on", dates_votes_in_order(before, after))
    proved require kept_order

    kept_last =
      tx.keeps_rule("the final vote is the last on a draft", dates_approval_last(before, after))
    proved require kept_last

    kept_held =
      tx.keeps_rule("a vote isn't entered before its day", dates_no_vote_ahead(before, after, tx))
    proved require kept_held

    kept_rows = tx.keeps_rule(
      "members and meetings are never deleted",
      deletes_no_member_or_meeting(before, after),
    )
    proved require kept_rows

    kept_names =
      tx.keeps_rule("a member's former names are kept", keeps_former_names(before, after, tx))
    proved require kept_names

    kept_titles = tx.keeps_rule(
      "a meeting's former dates and titles are kept",
      keeps_former_meetings(before, after, tx),
    )
    proved require kept_titles

    kept_allowance = tx.keeps_rule(
      "a member stores no more than their allowance",
      keeps_to_allowances(before, after, tx),
    )
    proved require kept_allowance

    // This holds only if the earlier passages had different ids too, so it's proved below.
    has_distinct_ids = after.minutes.all_changes(before.minutes, (_, _, new) => {
      now = new else return true
      wording.has_distinct_ids(now.current.passages)
    })

    tx.guard_rule("no two passages share an id", has_distinct_ids)

    // These are in invariants.stet.
    if not tx.skips_proof {
      proved require if before.accounts_for_every_vote() { after.accounts_for_every_vote() }
      proved require if before.keeps_votes_at_meetings() { after.keeps_votes_at_meetings() }
      proved require if before.has_whole_histories() { after.has_whole_histories() }
      proved require if before.tells_passages_apart() { after.tells_passages_apart() }
      proved require if before.tells_passages_apart() { has_distinct_ids }
      proved require if before.has_whole_histories() and before.has_true_quotes() {
        after.has_true_quotes()
      }

      proved require if before.has_whole_histories()
          and before.tells_passages_apart()
          and before.never_revives_passages() {
        after.never_revives_passages()
      }

      proved require if before.has_whole_histories()
          and before.has_true_quotes()
          and before.never_revives_passages()
          and before.overwrites_nothing_newer() {
        after.overwrites_nothing_newer()
      }

      proved require if before.has_whole_histories() and before.only_corrects_after_approval() {
        after.only_corrects_after_approval()
      }

      proved require if before.has_whole_histories()
          and before.has_true_quotes()
          and before.never_revives_passages()
          and before.leaves_no_amendment_open() {
        after.leaves_no_amendment_open()
      }

      proved require if before.has_whole_histories() and before.silences_no_proposal() {
        after.silences_no_proposal()
      }

      proved require if before.ends_drafts_at_approval() { after.ends_drafts_at_approval() }

      // The first two of these are steps toward the third.
      proved require if before.has_whole_histories() and before.never_revives_passages() {
        puts_in_nothing_old(before, after)
      }

      proof puts_passages_in_once(before)
      proved require if before.has_whole_histories()
          and before.has_true_quotes()
          and before.never_revives_passages()
          and before.adopts_nothing_before_its_passage() {
        after.adopts_nothing_before_its_passage()
      }

      proved require if before.has_whole_histories()
          and before.overwrites_nothing_newer()
          and before.only_corrects_after_approval()
          and before.approves_nothing_before_its_wording() {
        after.approves_nothing_before_its_wording()
      }

      proved require loses_no_name(before, after)
      proved require loses_no_date_or_title(before, after)
      proved require loses_no_roll(before, after)
      proved require keeps_every_outcome(before, after)
      proved require if before.explains_every_void() { after.explains_every_void() }
      proved require if before.shows_every_dispute() { after.shows_every_dispute() }
      proved require if before.explains_every_dispute() { after.explains_every_dispute() }
      proved require if before.never_lapses_timely_amendment() {
        after.never_lapses_timely_amendment()
      }
    }
  }
}

fn leaves_record_alone(before: State, after: State) -> Bool {
  after.members.all_changes(before.members, (_, _, _) => false)
    and after.token_hashes.all_changes(before.token_hashes, (_, _, _) => false)
    and after.meetings.all_changes(before.meetings, (_, _, _) => false)
    and after.votes.all_changes(before.votes, (_, _, _) => false)
    and after.rectifications.all_changes(before.rectifications, (_, _, _) => false)
    and after.minutes.all_changes(before.minutes, (_, _, _) => false)
    and after.versions.all_changes(before.versions, (_, _, _) => false)
}

fn is_proposed_by_member(before: State, after: State, tx: Tx) -> Bool {
  after.proposals.all_changes(before.proposals, (_, _, new) => {
    proposal = new else return true
    tx.role < clerk_role
      and proposal.member_id == tx.user_id
      and has_seat(before.members.get(tx.user_id), time.date(tx.now))
  })
}

fn only_adds(before: State, after: State) -> Bool {
  after.votes.all_changes(before.votes, (_, old_vote, new_vote) => {
    was = old_vote else return true
    new_vote is some(now) and is_same_vote(was, now)
  })
    and after.rectifications.all_old_rows(before.rectifications, _ => false)
    and after.versions.all_old_rows(before.versions, _ => false)
    and after.proposals.all_old_rows(before.proposals, _ => false)
}

// Whether they agree in all that not even a rectification may change.
pub fn is_same_vote(was: Vote, now: Vote) -> Bool {
  now.meeting_id == was.meeting_id
    and now.date == was.date
    and now.subject == was.subject
    and now.roll.carries() == was.roll.carries()
    and now.entered_by == was.entered_by
    and now.entered_at == was.entered_at
}

// Whether this is true of each vote that's new, which it's given after its id.
inline fn all_entered_votes(before: State, after: State, rule: fn(Text, Vote) -> Bool) -> Bool {
  after.votes.all_changes(before.votes, (id, was, new) => {
    vote = new else return true
    was is not none or rule(id, vote)
  })
}

fn stores_versions(before: State, after: State) -> Bool {
  after.minutes.all_changes(before.minutes, (id, was, new) => {
    now = new else return false
    was?.current == now.current or after.versions.get((id, now.current.number)) == now.current
  })
}

// The current version only moves on by one, and no other version is ever stored.
fn versions_follow_on(before: State, after: State) -> Bool {
  after.minutes.all_changes(before.minutes, (_, was, new) => {
    now = new else return false
    was?.current == now.current or now.current.number == (was?.current.number else 0) + 1
  })
    and after.versions.all_changes(before.versions, (key, _, new) => {
      version = new else return false
      version.number == key.1 and after.minutes.get(key.0)?.current == version
    })
}

// A vote takes its meeting's date as it's entered, and other rules then keep both as they are. They
// also keep its seats for as long as it has the same roll.
fn votes_add_up(before: State, after: State) -> Bool {
  after.votes.all_changes(before.votes, (_, was, new) => {
    vote = new else return true
    if vote.is_void or was?.roll == vote.roll { return true }
    (was is not none or after.meetings.get(vote.meeting_id)?.date == vote.date)
      and vote.roll.miscount(seated_on(after.members, vote.date)) is none
  })
}

// Only a rectification changes seats across a vote, and it has to void that one or replace its
// roll.
fn keeps_footing_of_votes(before: State, after: State) -> Bool {
  after.members.all_changes(before.members, (id, was, now) => {
    rectifies_seat(before, after, id) or keeps_votes_whole(before.votes, was, now)
  })
    and after.rectifications.all_changes(before.rectifications, (_, _, new) => {
      new is some(made) and vote_contradicted_by(after.votes, made) is none
    })
    and after.meetings.all_changes(before.meetings, (id, was, _) => {
      was is none or not before.is_meeting_relied_on(id)
    })
}

// Whether a new rectification names this member.
fn rectifies_seat(before: State, after: State, member_id: Str) -> Bool {
  not after.rectifications.all_changes(before.rectifications, (_, _, new) => {
    made = new else return true
    made.seats.all(it => it.member != member_id)
  })
}

// A vote that's edited gains the id of a new rectification, which shows the edit.
fn changes_votes_openly(before: State, after: State) -> Bool {
  after.votes.all_changes(before.votes, (vote_id, old_vote, new_vote) => {
    now = new_vote else return false
    was = old_vote
      else return now.rectifications.is_empty() and not (now.is_void or now.is_disputed)
    id = now.rectifications.last() else return false
    shows_edit = after.rectifications.read(id, made => {
      if made.disputed.has(vote_id) {
        return now.is_disputed and not now.is_void and now.roll == was.roll
      }

      if now.is_disputed != was.is_disputed { return false }
      if now.is_void { return made.void.has(vote_id) and now.roll == was.roll }
      made.rolls.any(it => it.vote == vote_id and it.was == was.roll and it.roll == now.roll)
    })

    shows_edit == true
      and not was.is_void
      and not before.rectifications.has(id)
      and now.rectifications == was.rectifications + [id]
  })
}

// It has its own clerk and time, and all that it lists was done along with it.
fn records_true_rectifications(before: State, after: State, tx: Tx) -> Bool {
  after.rectifications.all_changes(before.rectifications, (id, _, new) => {
    made = new else return false
    made.clerk == tx.user_id
      and made.at == tx.now
      and made.rolls.all(it => replaces_roll(before, after, it, id))
      and made.void.all(vote_id => {
        after.votes.read(vote_id, vote => vote.is_void and vote.rectifications.has(id)) == true
      })
      and made.disputed.all(vote_id => {
        after.votes.read(vote_id, vote => vote.is_disputed and vote.rectifications.has(id)) == true
      })
      and made.seats.all(it => replaces_terms(before, after, it))
  })
}

fn replaces_roll(before: State, after: State, change: RollChange, rectification_id: Str) -> Bool {
  has_new_roll = after.votes.read(change.vote, vote => {
    vote.roll == change.roll and vote.rectifications.has(rectification_id)
  })

  has_new_roll == true
    and before.votes.read(change.vote, vote => vote.roll == change.was) == true
    and change.roll != change.was
}

fn replaces_terms(before: State, after: State, change: SeatChange) -> Bool {
  before.members.get(change.member)?.terms == change.was
    and after.members.get(change.member)?.terms == change.terms
}

fn voids_only_undoable(before: State, after: State) -> Bool {
  after.votes.all_changes(before.votes, (_, _, new) => {
    vote = new else return true
    not vote.is_void or before.can_void(vote)
  })
}

fn rectifies_no_minutes(before: State, after: State) -> Bool {
  after.rectifications.all_changes(before.rectifications, (_, _, _) => false)
    or (after.minutes.all_changes(before.minutes, (_, _, _) => false)
      and after.versions.all_changes(before.versions, (_, _, _) => false))
}

fn words_follow_votes(before: State, after: State) -> Bool {
  after.minutes.all_changes(before.minutes, (id, old_minutes, new_minutes) => {
    now = new_minutes else return false
    was = old_minutes else return now.current.origin is :clerk(_)
    if now.current == was.current { return true }
    :adopted(decision) = now.current.origin else return was.current.origin is :clerk(_)
    proposal = proposal_adopted_by(before, after, id, decision) else return false
    proposal.change.applied_to(was.current.passages, was.last_passage_id) == now.current.passages
  })
}

fn approvals_follow_votes(before: State, after: State) -> Bool {
  after.minutes.all_changes(before.minutes, (id, was, now) => {
    if was?.approval == now?.approval { return true }
    approval = now?.approval else return false
    subject_carried_by(before, after, approval.decision) is some(:approval(voted_on))
      and voted_on.minutes_of == id
      and voted_on.version == approval.version
      and was?.current == now?.current
      and now?.current.number == approval.version
  })
}

fn keeps_approved_minutes(before: State, after: State) -> Bool {
  after.minutes.all_changes(before.minutes, (id, was, new) => {
    approval = was?.approval else return true
    now = new else return false
    :adopted(decision) = now.current.origin else return false
    now.approval == approval
      and decision.date > approval.decision.date
      and proposal_adopted_by(before, after, id, decision)?.kind == :correction
  })
}

// Returns the subject of the decision's vote, if that's entered in this change and carries.
fn subject_carried_by(before: State, after: State, decision: Decision) -> Subject? {
  vote = try after.votes.get(decision.vote_id)
  is_new = not before.votes.has(decision.vote_id)
  if is_new and vote.date == decision.date and vote.roll.carries() { vote.subject } else { none }
}

fn proposal_adopted_by(
  before: State,
  after: State,
  meeting_id: Str,
  decision: Decision,
) -> Proposal? {
  :proposal(adopted) = try subject_carried_by(before, after, decision) else return none
  if adopted.minutes_of == meeting_id {
    before.proposals.get((meeting_id, adopted.id))
  } else {
    none
  }
}

fn votes_take_effect(before: State, after: State) -> Bool {
  all_entered_votes(before, after, (vote_id, vote) => {
    decision = Decision { vote_id, date: vote.date }
    not vote.roll.carries() or match vote.subject {
      :motion(_) => true
      :proposal(it) => after.minutes.get(it.minutes_of)?.current.origin == Origin.adopted(decision)
      :approval(it) => after.minutes.get(it.minutes_of)?.approval?.decision == decision
    }
  })
}

fn gives_new_ids(before: State, after: State) -> Bool {
  after.minutes.all_changes(before.minutes, (_, old_minutes, new_minutes) => {
    now = new_minutes else return false
    was = old_minutes else return are_kept_or_new([], 0, now.current.passages, now.last_passage_id)
    are_kept_or_new(
      was.current.passages, was.last_passage_id, now.current.passages, now.last_passage_id,
    )
  })
}

// Whether each passage is just as it was, or else has an id that has been given out since.
fn are_kept_or_new(was: [Passage], old_last_id: Int, now: [Passage], last_id: Int) -> Bool {
  claim result
    == (old_last_id <= last_id
      and every passage in now { was.has(passage) or old_last_id < passage.id <= last_id })

  kept = Set.of(was)
  old_last_id <= last_id
    and now.all(passage => kept.has(passage) or old_last_id < passage.id <= last_id)
}

fn quotes_current_version(before: State, after: State) -> Bool {
  after.proposals.all_changes(before.proposals, (key, _, new) => {
    proposal = new else return true
    minutes = after.minutes.get(key.0) else return false
    proposal.version == minutes.current.number
      and minutes.current.passages.has(proposal.change.target)
  })
}

// This covers the votes that are lost too, and so each of those has a subject that exists.
fn suits_stage_of_minutes(before: State, after: State) -> Bool {
  after.proposals.all_changes(before.proposals, (key, _, new) => {
    proposal = new else return true
    kind_in_order(after, key.0) == proposal.kind
  })
    and all_entered_votes(before, after, (_, vote) => {
      match vote.subject {
        :motion(_) => true
        :proposal(it) => before.proposals.get((it.minutes_of, it.id)) is some(proposal)
          and kind_in_order(before, it.minutes_of) == proposal.kind
        :approval(it) => before.versions.has((it.minutes_of, it.version))
          and kind_in_order(before, it.minutes_of) == Kind.amendment
      }
    })
}

// Returns the kind of proposal that may change these minutes, or none if there are no minutes.
fn kind_in_order(state: State, meeting_id: Str) -> Kind? {
  minutes = try state.minutes.get(meeting_id)
  if minutes.approval is none { Kind.amendment } else { Kind.correction }
}

fn waits_for_amendments(before: State, after: State) -> Bool {
  after.minutes.all_changes(before.minutes, (id, was, new) => {
    now = new else return true
    if was?.approval == now.approval { return true }
    approval = now.approval else return false
    subject_carried_by(before, after, approval.decision) is some(:approval(voted_on))
      and not before.has_open_proposal(id, now, except: voted_on.lapsing)
  })
}

fn outdates_only_by_vote(before: State, after: State) -> Bool {
  after.minutes.all_changes(before.minutes, (id, old_minutes, new_minutes) => {
    was = old_minutes else return true
    now = new_minutes else return false
    if now.current.origin is :adopted(_) { return true }
    not before.would_outdate_proposal(id, was.current.passages, now.current.passages)
  })
}

// This covers the votes that are lost too.
fn lapses_only_late_amendments(before: State, after: State) -> Bool {
  all_entered_votes(before, after, (_, vote) => {
    :approval(approval) = vote.subject else return true
    minutes = before.minutes.get(approval.minutes_of) else return false
    before.can_lapse(approval, minutes, vote.date)
  })
}

fn dates_votes_in_order(before: State, after: State) -> Bool {
  all_entered_votes(before, after, (_, vote) => {
    id = vote.subject.minutes_of() else return true
    meeting = after.meetings.get(id) else return false
    minutes = before.minutes.get(id) else return false
    if vote.date < meeting.date { return false }
    if minutes.approval is some(approval) and vote.date <= approval.decision.date { return false }
    if not vote.roll.carries() { return true }
    if vote.subject is :proposal(it) {
      proposal = before.proposals.get((id, it.id)) else return false
      return not before.names_later_passage(id, proposal, vote.date)
    }

    // This made the current version, but another adoption may have a later date. The next rule
    // covers those, by `has_vote_after`.
    :adopted(adoption) = minutes.current.origin else return true
    adoption.date <= vote.date
  })
}

fn dates_approval_last(before: State, after: State) -> Bool {
  after.minutes.all_changes(before.minutes, (id, was, now) => {
    approval = now?.approval else return true
    was?.approval == approval or not after.has_vote_after(id, approval.decision.date)
  })
}

// A day begins first where the clocks are 14 hours ahead of UTC. That's written out so that this
// rule doesn't share a slip in `earliest_zone_offset` with the code that it checks.
fn dates_no_vote_ahead(before: State, after: State, tx: Tx) -> Bool {
  all_entered_votes(before, after, (_, vote) => { vote.date <= time.date(tx.now + 14h) })
}

fn deletes_no_member_or_meeting(before: State, after: State) -> Bool {
  after.members.all_changes(before.members, (_, _, new) => new is not none)
    and after.meetings.all_changes(before.meetings, (_, _, new) => new is not none)
}

// A change of name adds the old one, and nothing else adds, edits or removes any.
fn keeps_former_names(before: State, after: State, tx: Tx) -> Bool {
  after.members.all_changes(before.members, (_, old_member, new_member) => {
    now = new_member else return false
    was = old_member else return now.former_names.is_empty()
    if now.name == was.name { return now.former_names == was.former_names }
    now.former_names
      == was.former_names + [FormerName { name: was.name, until: tx.now, clerk: tx.user_id }]
  })
}

// A change of date or title adds the old ones, and nothing else adds, edits or removes any.
fn keeps_former_meetings(before: State, after: State, tx: Tx) -> Bool {
  after.meetings.all_changes(before.meetings, (_, old_meeting, new_meeting) => {
    now = new_meeting else return false
    was = old_meeting else return now.formerly.is_empty()
    if now.date == was.date and now.title == was.title { return now.formerly == was.formerly }
    former = FormerMeeting { date: was.date, title: was.title, until: tx.now, clerk: tx.user_id }
    now.formerly == was.formerly + [former]
  })
}

// Proposals are all that a member can store. A false date would spend another month's allowance.
fn keeps_to_allowances(before: State, after: State, tx: Tx) -> Bool {
  after.proposals.all_changes(before.proposals, (_, _, new) => {
    proposal = new else return true
    proposal.proposed_at == tx.now and after.is_within_allowance(proposal)
  })
}
