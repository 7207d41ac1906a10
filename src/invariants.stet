// What's always true of the whole register. The rules look only at the rows that a change touches,
// and these say what they add up to. Each is proved of a new register, and `State.rules` has every
// change prove that it keeps them. They're never run.
part of state

pub proof fn new_state_is_sound() {
  claim State {}.accounts_for_every_vote()
  claim State {}.keeps_votes_at_meetings()
  claim State {}.has_whole_histories()
  claim State {}.tells_passages_apart()
  claim State {}.has_true_quotes()
}

// Every vote that was ever recorded agrees with the seats as they're recorded now.
spec fn State.accounts_for_every_vote(self) -> Bool {
  every vote_id: Text, member_id: Text {
    if @votes.row(vote_id) is some(vote) {
      vote.roll.times_counted(member_id)
        == if @members.row(member_id) is some(member) and member.is_seated_on(vote.date) {
          1
        } else {
          0
        }
    }
  }
}

// Every vote still has the date of its meeting, and none is on the minutes of a later one.
spec fn State.keeps_votes_at_meetings(self) -> Bool {
  every vote_id: Text {
    if @votes.row(vote_id) is some(vote) {
      @meetings.row(vote.meeting_id)?.date == vote.date
        and if vote.subject.minutes_of() is some(id) {
          @meetings.row(id) is some(meeting) and meeting.date <= vote.date
        }
    }
  }
}

// Minutes have just the versions from 1 to their current one, each stored under its own number.
spec fn State.has_whole_histories(self) -> Bool {
  every id: Text, number: Int {
    match @versions.row((id, number)) {
      some(version) => version.number == number and 1 <= number <= @version_count(id)
      none => not (1 <= number <= @version_count(id))
    }
  }
    and every id: Text {
      if @minutes.row(id) is some(minutes) {
        @versions.row((id, minutes.current.number)) == minutes.current
      }
    }
}

spec fn State.version_count(self, meeting_id: Text) -> Int {
  @minutes.row(meeting_id)?.current.number else 0
}

// No two of the current passages share an id, and none has an id that's still to be given out.
spec fn State.tells_passages_apart(self) -> Bool {
  every id: Text {
    if @minutes.row(id) is some(minutes) {
      wording.has_ids_up_to(minutes.current.passages, minutes.last_passage_id)
    }
  }
}

// Each proposal quotes a passage of the version that it names, and corrections are only of
// approved minutes.
spec fn State.has_true_quotes(self) -> Bool {
  every id: Text, proposal_id: Text {
    if @proposals.row((id, proposal_id)) is some(proposal) {
      @shows(id, proposal.version, proposal.change.target)
        and (proposal.kind is :amendment or @minutes.row(id)?.approval is not none)
    }
  }
}

spec fn State.shows(self, meeting_id: Text, number: Int, passage: Passage) -> Bool {
  @versions.row((meeting_id, number)) is some(version) and version.passages.has(passage)
}
