// The rules on votes: their rolls, their effect and their dates.
part of state

fn keep_rules_on_votes(before: State, after: State, edit tx: Tx) {
  kept_count = tx.keeps_rule("a vote counts each seated member once", votes_add_up(before, after))
  proved require kept_count

  kept_footing = tx.keeps_rule(
    "the seats and the meeting behind a vote stay fixed",
    keeps_footing_of_votes(before, after),
  )
  proved require kept_footing

  kept_effect = tx.keeps_rule("a vote that carries takes effect", votes_take_effect(before, after))
  proved require kept_effect

  kept_order =
    tx.keeps_rule("a vote is dated after what it acts on", dates_votes_in_order(before, after))
  proved require kept_order

  kept_last =
    tx.keeps_rule("the final vote is the last on a draft", dates_approval_last(before, after))
  proved require kept_last

  kept_held =
    tx.keeps_rule("a vote isn't entered before its day", dates_no_vote_ahead(before, after, tx))
  proved require kept_held
}

// Whether this is true of each vote that's new, which it's given after its id.
inline fn all_entered_votes(before: State, after: State, rule: fn(Text, Vote) -> Bool) -> Bool {
  after.votes.all_changes(before.votes, (id, was, new) => {
    vote = new else return true
    was is not none or rule(id, vote)
  })
}

// A vote takes its meeting's date as it's entered, and other rules then keep both as they are. They
// also keep its seats for as long as it has the same roll.
fn votes_add_up(before: State, after: State) -> Bool {
  after.votes.all_changes(before.votes, (_, was, new) => {
    vote = new else return true
    if vote.is_void or was?.roll == vote.roll { return true }
    (was is not none or after.meetings.get(vote.meeting_id)?.date == vote.date)
      and vote.roll.miscount(seated_on(after.members, vote.date)) is none
  })
}

// Only a rectification changes seats across a vote, and it has to void that one or replace its
// roll.
fn keeps_footing_of_votes(before: State, after: State) -> Bool {
  after.members.all_changes(before.members, (id, was, now) => {
    rectifies_seat(before, after, id) or keeps_votes_whole(before.votes, was, now)
  })
    and after.rectifications.all_changes(before.rectifications, (_, _, new) => {
      new is some(made) and vote_contradicted_by(after.votes, made) is none
    })
    and after.meetings.all_changes(before.meetings, (id, was, _) => {
      was is none or not before.is_meeting_relied_on(id)
    })
}

// Whether a new rectification names this member.
fn rectifies_seat(before: State, after: State, member_id: Str) -> Bool {
  not after.rectifications.all_changes(before.rectifications, (_, _, new) => {
    made = new else return true
    made.seats.all(it => it.member != member_id)
  })
}

fn votes_take_effect(before: State, after: State) -> Bool {
  all_entered_votes(before, after, (vote_id, vote) => {
    decision = Decision { vote_id, date: vote.date }
    not vote.roll.carries() or match vote.subject {
      :motion(_) => true
      :proposal(it) => after.minutes.get(it.minutes_of)?.current.origin == Origin.adopted(decision)
      :approval(it) => after.minutes.get(it.minutes_of)?.approval?.decision == decision
    }
  })
}

fn dates_votes_in_order(before: State, after: State) -> Bool {
  all_entered_votes(before, after, (_, vote) => {
    id = vote.subject.minutes_of() else return true
    meeting = after.meetings.get(id) else return false
    minutes = before.minutes.get(id) else return false
    if vote.date < meeting.date { return false }
    if minutes.approval is some(approval) and vote.date <= approval.decision.date { return false }
    if not vote.roll.carries() { return true }
    if vote.subject is :proposal(it) {
      proposal = before.proposals.get((id, it.id)) else return false
      return not before.names_later_passage(id, proposal, vote.date)
    }

    // This made the current version, but another adoption may have a later date. The rule
    // `dates_approval_last` covers those, by `has_vote_after`.
    :adopted(adoption) = minutes.current.origin else return true
    adoption.date <= vote.date
  })
}

fn dates_approval_last(before: State, after: State) -> Bool {
  after.minutes.all_changes(before.minutes, (id, was, now) => {
    approval = now?.approval else return true
    was?.approval == approval or not after.has_vote_after(id, approval.decision.date)
  })
}

// A day begins first where the clocks are 14 hours ahead of UTC. That's written out so that this
// rule doesn't share a slip in `earliest_zone_offset` with the code that it checks.
fn dates_no_vote_ahead(before: State, after: State, tx: Tx) -> Bool {
  all_entered_votes(before, after, (_, vote) => { vote.date <= time.date(tx.now + 14h) })
}

// The invariants that these rules add up to.
fn keep_invariants_of_votes(before: State, after: State, tx: Tx) {
  if tx.skips_proof { return }

  proved require if before.accounts_for_every_vote() { after.accounts_for_every_vote() }
  proved require if before.keeps_votes_at_meetings() { after.keeps_votes_at_meetings() }
  proved require if before.ends_drafts_at_approval() { after.ends_drafts_at_approval() }

  // The first two of these are steps toward the third.
  proved require if before.has_whole_histories() and before.never_revives_passages() {
    puts_in_nothing_old(before, after)
  }

  proof puts_passages_in_once(before)
  proved require if before.has_whole_histories()
      and before.has_true_quotes()
      and before.never_revives_passages()
      and before.adopts_nothing_before_its_passage() {
    after.adopts_nothing_before_its_passage()
  }

  proved require if before.has_whole_histories()
      and before.overwrites_nothing_newer()
      and before.only_corrects_after_approval()
      and before.approves_nothing_before_its_wording() {
    after.approves_nothing_before_its_wording()
  }
}

pub proof fn new_state_has_sound_votes() {
  claim State {}.accounts_for_every_vote()
  claim State {}.keeps_votes_at_meetings()
  claim State {}.ends_drafts_at_approval()
  claim State {}.adopts_nothing_before_its_passage()
  claim State {}.approves_nothing_before_its_wording()
}

// Every standing vote, however old, agrees with the seats as they're recorded now.
spec fn State.accounts_for_every_vote(self) -> Bool {
  every vote_id: Text, member_id: Text {
    if @votes.row(vote_id) is some(vote) and not vote.is_void {
      vote.roll.times_counted(member_id)
        == if @members.row(member_id) is some(member) and member.is_seated_on(vote.date) {
          1
        } else {
          0
        }
    }
  }
}

// Every standing vote still has the date of its meeting, and none is on the minutes of a later one.
spec fn State.keeps_votes_at_meetings(self) -> Bool {
  every vote_id: Text {
    if @votes.row(vote_id) is some(vote) and not vote.is_void {
      @meetings.row(vote.meeting_id)?.date == vote.date
        and if vote.subject.minutes_of() is some(id) {
          @meetings.row(id) is some(meeting) and meeting.date <= vote.date
        }
    }
  }
}

// The only standing votes on minutes that are dated after their approval are on corrections.
spec fn State.ends_drafts_at_approval(self) -> Bool {
  every vote_id: Text {
    if @votes.row(vote_id) is some(vote)
        and not vote.is_void
        and vote.subject.minutes_of() is some(id)
        and @minutes.row(id)?.approval is some(approval)
        and vote.date > approval.decision.date {
      vote.subject is :proposal(it) and @proposals.row((id, it.id))?.kind == Kind.correction
    }
  }
}

// No proposal is adopted at a meeting before the one that put in the passage which it names.
spec fn State.adopts_nothing_before_its_passage(self) -> Bool {
  every vote_id: Text {
    if @votes.row(vote_id) is some(vote) and vote.roll.carries() and vote.subject is :proposal(it) {
      @proposals.row((it.minutes_of, it.id)) is some(proposal)
        and not @was_put_in_after(it.minutes_of, proposal.change.target, vote.date)
    }
  }
}

// Just one version put in each current passage.
proof fn puts_passages_in_once(state: State) {
  claim if state.has_whole_histories() and state.never_revives_passages() {
    every id: Text, passage: Passage {
      if state.minutes.row(id) is some(minutes) and minutes.current.passages.has(passage) {
        state.puts_in_once(id, passage)
      }
    }
  }
}

// A change puts in no passage that an earlier version had.
spec fn puts_in_nothing_old(before: State, after: State) -> Bool {
  every id: Text, passage: Passage, seen_in: Int, number: Int {
    if before.shows(id, seen_in, passage) and after.puts_in(id, number, passage) {
      before.puts_in(id, number, passage)
        and after.versions.row((id, number)) == before.versions.row((id, number))
    }
  }
}

// No minutes are approved at a meeting before one that amended them, in whatever order those were
// entered.
spec fn State.approves_nothing_before_its_wording(self) -> Bool {
  every id: Text, number: Int {
    if @minutes.row(id)?.approval is some(approval) and number <= approval.version {
      not @was_adopted_after(id, number, approval.decision.date)
    }
  }
}
