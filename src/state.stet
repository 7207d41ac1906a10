// The stored data, and the rules that every change to it has to follow.
import error
import time { Date }
import server/saved_state { Tx }
import server/store
import ./minutes { Minutes, Version }
import ./seats { Member, Name }
import ./vote { Vote }

pub const member_role = 0
pub const clerk_role = 1

pub data Meeting { date: Date, title: Name }

pub type Votes = store.Table<Text, Vote, store.InMemory, VoteIndexes>

pub type State {
  pub members: store.Table<Text, Member> = store.Table(),
  // by member
  pub token_hashes: store.Table<Text, Text, store.InMemory, TokenIndexes> = store.Table(),
  pub meetings: store.Table<Text, Meeting, store.InMemory, MeetingIndexes> = store.Table(),
  pub votes: Votes = store.Table(),
  pub minutes: store.Table<Text, Minutes> = store.Table(),          // by meeting
  pub versions: store.Table<(Text, Int), Version> = store.Table(),  // by meeting and number
}

pub State is store.Tables

pub const database = saved_state.Database<State>.new()

pub data TokenIndexes { hash: store.Index<Text> }

TokenIndexes is store.Indexes<Text, Text> {
  fn add_keys(edit self, _member_id: Text, hash: Text) { @hash.add_unique(hash) }
}

pub data MeetingIndexes { date: store.Index<Date> }

MeetingIndexes is store.Indexes<Text, Meeting> {
  fn add_keys(edit self, _id: Text, meeting: Meeting) { @date.add(meeting.date) }
}

pub data VoteIndexes { taken_at: store.Index<Text> }

VoteIndexes is store.Indexes<Text, Vote> {
  fn add_keys(edit self, _id: Text, vote: Vote) { @taken_at.add(vote.meeting_id) }
}

pub fn seated_on(members: store.Table<Text, Member>, date: Date) -> Set<Text> {
  claim every id: Text {
    result.has(id) == (members.row(id) is some(member) and member.is_seated_on(date))
  }

  var seated = Set<Text>()
  for row in members.all() {
    if row.value().is_seated_on(date) { seated.add(row.key()) }
  }

  seated
}

// Whether every recorded vote still adds up if a member's row is replaced. None stands for no row.
pub fn keeps_votes_whole(votes: Votes, was: Member?, now: Member?) -> Bool {
  claim result == every id: Text {
    if votes.row(id) is some(vote) { has_seat(was, vote.date) == has_seat(now, vote.date) }
  }

  for row in votes.all() {
    date = row.value().date
    if has_seat(was, date) != has_seat(now, date) { return false }
  }

  true
}

fn has_seat(member: Member?, date: Date) -> Bool { member is some(it) and it.is_seated_on(date) }

// Whether a vote was taken at this meeting.
pub fn State.has_votes_on(self, meeting_id: Str) -> Bool {
  @votes.count_by(it => it.taken_at, meeting_id) > 0
}

// Every vote that was ever recorded agrees with the seats as they're recorded now.
spec fn State.accounts_for_every_vote(self) -> Bool {
  every vote_id: Text, member_id: Text {
    if @votes.row(vote_id) is some(vote) {
      vote.roll.times_counted(member_id)
        == if @members.row(member_id) is some(member) and member.is_seated_on(vote.date) {
          1
        } else {
          0
        }
    }
  }
}

pub proof fn new_state_accounts_for_every_vote() { claim State {}.accounts_for_every_vote() }

// Saves minutes that have a new version, and adds that to their history.
pub fn State.save_version(edit self, meeting_id: Str, take minutes: Minutes) {
  @versions.insert((meeting_id, minutes.current.number), minutes.current)
  @minutes.put(meeting_id, minutes)
}

// Returns the id of the member whose token has this hash.
pub fn State.token_holder(self, hash: Str) -> Text? {
  (member_id, _) = try @token_hashes.find(it => it.hash, hash)
  member_id
}

pub State is saved_state.Stored {
  // A token may be revoked while a request that used it is waiting for its turn.
  fn check_caller(self, user: saved_state.AppUser, _now: Moment) {
    hash = user.key_hash else return
    if @token_holder(hash) is none { fail error.new(401, code: "token_revoked") }
  }

  // These run after every change, and are proved for every route, including any added later.
  fn rules(before: State, after: State, edit tx: Tx) {
    // A new table won't compile until it's listed here.
    State { members, token_hashes, meetings, votes, minutes, versions } = after

    is_record_unchanged = members.all_changes(before.members, (_, _, _) => false)
      and token_hashes.all_changes(before.token_hashes, (_, _, _) => false)
      and meetings.all_changes(before.meetings, (_, _, _) => false)
      and votes.all_changes(before.votes, (_, _, _) => false)
      and minutes.all_changes(before.minutes, (_, _, _) => false)
      and versions.all_changes(before.versions, (_, _, _) => false)
    kept_only_clerks =
      tx.keeps_rule("only a clerk keeps the record", tx.role >= clerk_role or is_record_unchanged)
    proved require kept_only_clerks

    only_adds = votes.all_old_rows(before.votes, _ => false)
      and versions.all_old_rows(before.versions, _ => false)
    kept_history = tx.keeps_rule("what was recorded is never changed", only_adds)
    proved require kept_history

    is_in_history = minutes.all_changes(before.minutes, (id, was, new) => {
      now = new else return false
      was?.current == now.current or versions.get((id, now.current.number)) == now.current
    })

    kept_versions = tx.keeps_rule("every version is stored", is_in_history)
    proved require kept_versions

    votes_add_up = votes.all_changes(before.votes, (_, _, new_vote) => {
      vote = new_vote else return true
      meetings.get(vote.meeting_id)?.date == vote.date
        and vote.roll.miscount(seated_on(members, vote.date)) is none
    })

    kept_count = tx.keeps_rule("a vote counts each seated member once", votes_add_up)
    proved require kept_count

    is_footing_fixed = members.all_changes(
      before.members,
      (_, was, now) => keeps_votes_whole(before.votes, was, now),
    )
      and meetings.all_changes(before.meetings, (id, was, _) => {
        was is none or not before.has_votes_on(id)
      })

    kept_footing =
      tx.keeps_rule("the seats and the meeting behind a vote stay fixed", is_footing_fixed)
    proved require kept_footing

    if not tx.skips_proof {
      proved require if before.accounts_for_every_vote() { after.accounts_for_every_vote() }
    }
  }
}
