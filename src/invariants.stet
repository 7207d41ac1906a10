// What's always true of the whole register. The rules look only at the rows that a change touches,
// and these say what they add up to. Each is proved of a new register, and `State.rules` has every
// change prove that it keeps them. They're never run.
part of state

pub proof fn new_state_is_sound() {
  claim State {}.accounts_for_every_vote()
  claim State {}.keeps_votes_at_meetings()
  claim State {}.has_whole_histories()
  claim State {}.tells_passages_apart()
  claim State {}.has_true_quotes()
  claim State {}.never_revives_passages()
  claim State {}.overwrites_nothing_newer()
  claim State {}.only_corrects_after_approval()
  claim State {}.leaves_no_amendment_open()
  claim State {}.silences_no_proposal()
  claim State {}.ends_drafts_at_approval()
  claim State {}.adopts_nothing_before_its_passage()
  claim State {}.approves_nothing_before_its_wording()
  claim State {}.never_lapses_timely_amendment()
  claim State {}.explains_every_void()
  claim State {}.shows_every_dispute()
  claim State {}.explains_every_dispute()
}

// Every standing vote, however old, agrees with the seats as they're recorded now.
spec fn State.accounts_for_every_vote(self) -> Bool {
  every vote_id: Text, member_id: Text {
    if @votes.row(vote_id) is some(vote) and not vote.is_void {
      vote.roll.times_counted(member_id)
        == if @members.row(member_id) is some(member) and member.is_seated_on(vote.date) {
          1
        } else {
          0
        }
    }
  }
}

// Every standing vote still has the date of its meeting, and none is on the minutes of a later one.
spec fn State.keeps_votes_at_meetings(self) -> Bool {
  every vote_id: Text {
    if @votes.row(vote_id) is some(vote) and not vote.is_void {
      @meetings.row(vote.meeting_id)?.date == vote.date
        and if vote.subject.minutes_of() is some(id) {
          @meetings.row(id) is some(meeting) and meeting.date <= vote.date
        }
    }
  }
}

// Minutes have just the versions from 1 to their current one, each stored under its own number.
spec fn State.has_whole_histories(self) -> Bool {
  every id: Text, number: Int {
    match @versions.row((id, number)) {
      some(version) => version.number == number and 1 <= number <= @version_count(id)
      none => not (1 <= number <= @version_count(id))
    }
  }
    and every id: Text {
      if @minutes.row(id) is some(minutes) {
        @versions.row((id, minutes.current.number)) == minutes.current
      }
    }
}

spec fn State.version_count(self, meeting_id: Text) -> Int {
  @minutes.row(meeting_id)?.current.number else 0
}

// No two of the current passages share an id, and none has an id that's still to be given out.
spec fn State.tells_passages_apart(self) -> Bool {
  every id: Text {
    if @minutes.row(id) is some(minutes) {
      wording.has_ids_up_to(minutes.current.passages, minutes.last_passage_id)
    }
  }
}

// Each proposal quotes a passage of the version that it names, and corrections are only of
// approved minutes.
spec fn State.has_true_quotes(self) -> Bool {
  every id: Text, proposal_id: Text {
    if @proposals.row((id, proposal_id)) is some(proposal) {
      @shows(id, proposal.version, proposal.change.target)
        and (proposal.kind is :amendment or @minutes.row(id)?.approval is not none)
    }
  }
}

pub spec fn State.shows(self, meeting_id: Text, number: Int, passage: Passage) -> Bool {
  @versions.row((meeting_id, number)) is some(version) and version.passages.has(passage)
}

// Whether this version has the passage, and didn't get it from the one before.
spec fn State.puts_in(self, meeting_id: Text, number: Int, passage: Passage) -> Bool {
  @shows(meeting_id, number, passage)
    and (number <= 1 or not @shows(meeting_id, number - 1, passage))
}

spec fn State.puts_in_once(self, meeting_id: Text, passage: Passage) -> Bool {
  every number: Int, other: Int {
    if @puts_in(meeting_id, number, passage) and @puts_in(meeting_id, other, passage) {
      number == other
    }
  }
}

// Whether a vote with a later date than this put the passage in.
pub spec fn State.was_put_in_after(self, meeting_id: Text, passage: Passage, date: Date) -> Bool {
  any number: Int {
    @puts_in(meeting_id, number, passage) and @was_adopted_after(meeting_id, number, date)
  }
}

spec fn State.was_adopted_after(self, meeting_id: Text, number: Int, date: Date) -> Bool {
  @versions.row((meeting_id, number))?.origin is some(:adopted(decision)) and decision.date > date
}

// If any version had the id of a current passage, then every version since has had that passage,
// word for word. So a passage that's reworded or struck never comes back.
spec fn State.never_revives_passages(self) -> Bool {
  every id: Text, number: Int, passage: Passage {
    if @shows(id, number, passage) and @minutes.row(id) is some(minutes) {
      passage.id <= minutes.last_passage_id
        and if minutes.current.passages.any(it => it.id == passage.id) {
          every since in number..=minutes.current.number { @shows(id, since, passage) }
        }
    }
  }
}

// Each adopted version is the one before it with just one proposal's change, whose passage had
// stood untouched ever since the version that its author saw.
spec fn State.overwrites_nothing_newer(self) -> Bool {
  every id: Text, number: Int {
    if @versions.row((id, number)) is some(version) and version.origin is :adopted(decision) {
      @proposal_behind(id, decision) is some(proposal)
        and proposal.version < number
        and every since in proposal.version..number { @shows(id, since, proposal.change.target) }
        and @versions.row((id, number - 1)) is some(previous)
        and proposal.change.turns(previous.passages, version.passages)
    }
  }
}

// The version that a vote approved is still stored, and each one since is a correction that
// carried at a later meeting.
spec fn State.only_corrects_after_approval(self) -> Bool {
  every id: Text {
    if @minutes.row(id)?.approval is some(approval) {
      @subject_behind(approval.decision) is some(:approval(voted_on))
        and voted_on.minutes_of == id
        and voted_on.version == approval.version
        and @versions.row((id, approval.version)) is not none
        and every number: Int {
          if number > approval.version and @versions.row((id, number)) is some(version) {
            version.origin is :adopted(decision)
              and decision.date > approval.decision.date
              and @proposal_behind(id, decision)?.kind == Kind.correction
          }
        }
    }
  }
}

// No amendment is ever left waiting on approved minutes, where it could get no vote.
spec fn State.leaves_no_amendment_open(self) -> Bool {
  every id: Text, proposal_id: Text {
    if @proposals.row((id, proposal_id)) is some(proposal)
        and proposal.kind is :amendment
        and @minutes.row(id) is some(minutes)
        and minutes.approval is not none {
      @is_decided((id, proposal_id))
        or not minutes.current.passages.has(proposal.change.target)
        or @is_lapsed(minutes, proposal_id)
    }
  }
}

// A proposal that has had no vote still has its passage, unless a vote took that away. So once
// minutes are approved, each amendment was voted on, was outdated by an adopted one, or has lapsed.
spec fn State.silences_no_proposal(self) -> Bool {
  every id: Text, proposal_id: Text {
    if @proposals.row((id, proposal_id)) is some(proposal) and not @is_decided((id, proposal_id)) {
      @minutes.row(id) is some(minutes)
        and (minutes.current.passages.has(proposal.change.target)
          or any number: Int { @was_voted_out(id, number, proposal.change.target) })
    }
  }
}

// Whether this version was adopted by a vote, and lacks a passage that the one before it had.
spec fn State.was_voted_out(self, meeting_id: Text, number: Int, passage: Passage) -> Bool {
  @versions.row((meeting_id, number)) is some(version)
    and version.origin is :adopted(_)
    and not version.passages.has(passage)
    and @shows(meeting_id, number - 1, passage)
}

// The only standing votes on minutes that are dated after their approval are on corrections.
spec fn State.ends_drafts_at_approval(self) -> Bool {
  every vote_id: Text {
    if @votes.row(vote_id) is some(vote)
        and not vote.is_void
        and vote.subject.minutes_of() is some(id)
        and @minutes.row(id)?.approval is some(approval)
        and vote.date > approval.decision.date {
      vote.subject is :proposal(it) and @proposals.row((id, it.id))?.kind == Kind.correction
    }
  }
}

// No proposal is adopted at a meeting before the one that put in the passage which it names.
spec fn State.adopts_nothing_before_its_passage(self) -> Bool {
  every vote_id: Text {
    if @votes.row(vote_id) is some(vote) and vote.roll.carries() and vote.subject is :proposal(it) {
      @proposals.row((it.minutes_of, it.id)) is some(proposal)
        and not @was_put_in_after(it.minutes_of, proposal.change.target, vote.date)
    }
  }
}

// Just one version put in each current passage.
proof fn puts_passages_in_once(state: State) {
  claim if state.has_whole_histories() and state.never_revives_passages() {
    every id: Text, passage: Passage {
      if state.minutes.row(id) is some(minutes) and minutes.current.passages.has(passage) {
        state.puts_in_once(id, passage)
      }
    }
  }
}

// A change puts in no passage that an earlier version had.
spec fn puts_in_nothing_old(before: State, after: State) -> Bool {
  every id: Text, passage: Passage, seen_in: Int, number: Int {
    if before.shows(id, seen_in, passage) and after.puts_in(id, number, passage) {
      before.puts_in(id, number, passage)
        and after.versions.row((id, number)) == before.versions.row((id, number))
    }
  }
}

// No minutes are approved at a meeting before one that amended them, in whatever order those were
// entered.
spec fn State.approves_nothing_before_its_wording(self) -> Bool {
  every id: Text, number: Int {
    if @minutes.row(id)?.approval is some(approval) and number <= approval.version {
      not @was_adopted_after(id, number, approval.decision.date)
    }
  }
}

// No vote names as lapsing a correction, or an amendment that was sent before its meeting's date.
spec fn State.never_lapses_timely_amendment(self) -> Bool {
  every vote_id: Text, proposal_id: Text {
    if @votes.row(vote_id) is some(vote)
        and vote.subject is :approval(it)
        and it.lapsing.has(proposal_id) {
      @is_late_for((it.minutes_of, proposal_id), vote.date)
    }
  }
}

// Any name that a member had ever had before a change can still be read after it.
spec fn loses_no_name(before: State, after: State) -> Bool {
  every id: Text, name: Text {
    if before.knows_as(id, name) { after.knows_as(id, name) }
  }
}

spec fn State.knows_as(self, member_id: Text, name: Text) -> Bool {
  @members.row(member_id) is some(member)
    and (member.name == name or any former in member.former_names { former.name == name })
}

// Any date and title that a meeting had ever had before a change can still be read after it.
spec fn loses_no_date_or_title(before: State, after: State) -> Bool {
  every id: Text, date: Date, title: Text {
    if before.knows_meeting_as(id, date, title) { after.knows_meeting_as(id, date, title) }
  }
}

spec fn State.knows_meeting_as(self, meeting_id: Text, date: Date, title: Text) -> Bool {
  @meetings.row(meeting_id) is some(meeting)
    and ((meeting.date == date and meeting.title == title)
      or any former in meeting.formerly { former.date == date and former.title == title })
}

// Any roll that a vote had ever had before a change can still be read after it, either on the vote
// or on a rectification that the vote lists.
spec fn loses_no_roll(before: State, after: State) -> Bool {
  every vote_id: Text, roll: Roll {
    if before.shows_roll(vote_id, roll) { after.shows_roll(vote_id, roll) }
  }
}

spec fn State.shows_roll(self, vote_id: Text, roll: Roll) -> Bool {
  @votes.row(vote_id) is some(vote)
    and (vote.roll == roll or any id: Text {
      vote.rectifications.has(id)
        and @rectifications.row(id) is some(made)
        and any it in made.rolls { it.vote == vote_id and it.was == roll }
    })
}

// A vote that was shown as carried or as lost always will be.
spec fn keeps_every_outcome(before: State, after: State) -> Bool {
  every id: Text {
    if before.votes.row(id) is some(was) {
      after.votes.row(id) is some(now) and now.roll.carries() == was.roll.carries()
    }
  }
}

// A void vote's last rectification is the one that voided it, and so says who did, when and why.
spec fn State.explains_every_void(self) -> Bool {
  every vote_id: Text {
    if @votes.row(vote_id) is some(vote) and vote.is_void {
      vote.rectifications.last() is some(id)
        and @rectifications.row(id) is some(made)
        and made.void.has(vote_id)
    }
  }
}

// Each vote that a rectification has ever disputed is still marked so, and lists it.
spec fn State.shows_every_dispute(self) -> Bool {
  every vote_id: Text, id: Text {
    if @disputes(id, vote_id) {
      @votes.row(vote_id) is some(vote) and vote.is_disputed and vote.rectifications.has(id)
    }
  }
}

// No other vote is marked as disputed.
spec fn State.explains_every_dispute(self) -> Bool {
  every vote_id: Text {
    if @votes.row(vote_id) is some(vote) and vote.is_disputed {
      any id: Text { vote.rectifications.has(id) and @disputes(id, vote_id) }
    }
  }
}

spec fn State.disputes(self, rectification_id: Text, vote_id: Text) -> Bool {
  @rectifications.row(rectification_id) is some(made) and made.disputed.has(vote_id)
}

// Returns the subject of the decision's vote, if that's standing, has its date and carried.
spec fn State.subject_behind(self, decision: Decision) -> Subject? {
  vote = try @votes.row(decision.vote_id)
  if vote.date == decision.date and vote.roll.carries() and not vote.is_void {
    vote.subject
  } else {
    none
  }
}

spec fn State.proposal_behind(self, meeting_id: Text, decision: Decision) -> Proposal? {
  :proposal(adopted) = try @subject_behind(decision) else return none
  if adopted.minutes_of == meeting_id { @proposals.row((meeting_id, adopted.id)) } else { none }
}
