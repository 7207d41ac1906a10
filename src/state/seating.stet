// Who is seated on a date, and which seats and meetings the standing votes rely on.
part of state

pub fn seated_on(members: Members, date: Date) -> Set<Text> {
  claim every id: Text {
    result.has(id) == (members.row(id) is some(member) and member.is_seated_on(date))
  }

  var seated = Set<Text>()
  for row in members.all() {
    if row.read(member => member.is_seated_on(date)) { seated.add(row.key()) }
  }

  seated
}

pub spec fn State.is_seated(self, member_id: Text, date: Date) -> Bool {
  @members.row(member_id) is some(member) and member.is_seated_on(date)
}

// Whether every standing vote still adds up if a member's row is replaced. None stands for no row.
pub fn keeps_votes_whole(votes: Votes, was: Member?, now: Member?) -> Bool {
  claim result == every id: Text {
    if votes.row(id) is some(vote) and not vote.is_void {
      has_seat(was, vote.date) == has_seat(now, vote.date)
    }
  }

  for row in votes.all() {
    (date, is_void) = row.read(vote => (vote.date, vote.is_void))
    if not is_void and has_seat(was, date) != has_seat(now, date) { return false }
  }

  true
}

// Returns the id of a standing vote whose seats this changes, without giving it a roll.
pub fn vote_contradicted_by(votes: Votes, made: Rectification) -> Text? {
  claim (result is none) == every id: Text { not contradicts(votes, made, id) }
  claim if result is some(id) { contradicts(votes, made, id) }

  if made.seats.is_empty() { return none }
  recounted = Set.of(made.rolls.map(it => it.vote))
  for row in votes.all() {
    (date, is_void) = row.read(vote => (vote.date, vote.is_void))
    if is_void or recounted.has(row.key()) { continue }
    if made.seats.any(it => it.affects(date)) { return row.key() }
  }

  none
}

spec fn contradicts(votes: Votes, made: Rectification, vote_id: Text) -> Bool {
  votes.row(vote_id) is some(vote)
    and not vote.is_void
    and every it in made.rolls { it.vote != vote_id }
    and any it in made.seats { it.affects(vote.date) }
}

fn has_seat(member: Member?, date: Date) -> Bool { member is some(it) and it.is_seated_on(date) }

// Whether a standing vote was taken at this meeting, or about its minutes.
pub fn State.is_meeting_relied_on(self, meeting_id: Str) -> Bool {
  claim result == any vote_id: Text {
    @votes.row(vote_id) is some(vote)
      and not vote.is_void
      and (vote.meeting_id == meeting_id or vote.subject.minutes_of() == meeting_id)
  }

  @votes.count_by(it => it.standing_at, meeting_id) > 0
    or @votes.count_by(it => it.minutes_of, meeting_id) > 0
}
