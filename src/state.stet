// The stored data, and the rules that every change to it has to follow.
import error
import time { Date }
import server/saved_state { Tx }
import server/store
import ./seats { Member, Name }
import ./vote { Vote }

pub const member_role = 0
pub const clerk_role = 1

pub data Meeting { date: Date, title: Name }

pub type State {
  pub members: store.Table<Text, Member> = store.Table(),
  // by member
  pub token_hashes: store.Table<Text, Text, store.InMemory, TokenIndexes> = store.Table(),
  pub meetings: store.Table<Text, Meeting, store.InMemory, MeetingIndexes> = store.Table(),
  pub votes: store.Table<Text, Vote, store.InMemory, VoteIndexes> = store.Table(),
}

pub State is store.Tables

pub const database = saved_state.Database<State>.new()

pub data TokenIndexes { hash: store.Index<Text> }

TokenIndexes is store.Indexes<Text, Text> {
  fn add_keys(edit self, _member_id: Text, hash: Text) { @hash.add_unique(hash) }
}

pub data MeetingIndexes { date: store.Index<Date> }

MeetingIndexes is store.Indexes<Text, Meeting> {
  fn add_keys(edit self, _id: Text, meeting: Meeting) { @date.add(meeting.date) }
}

pub data VoteIndexes { taken_at: store.Index<Text> }

VoteIndexes is store.Indexes<Text, Vote> {
  fn add_keys(edit self, _id: Text, vote: Vote) { @taken_at.add(vote.meeting_id) }
}

pub fn seated_on(members: store.Table<Text, Member>, date: Date) -> Set<Text> {
  claim every id: Text {
    result.has(id) == (members.row(id) is some(member) and member.is_seated_on(date))
  }

  var seated = Set<Text>()
  for row in members.all() {
    if row.value().is_seated_on(date) { seated.add(row.key()) }
  }

  seated
}

// Returns the id of the member whose token has this hash.
pub fn State.token_holder(self, hash: Str) -> Text? {
  (member_id, _) = try @token_hashes.find(it => it.hash, hash)
  member_id
}

pub State is saved_state.Stored {
  // A token may be revoked while a request that used it is waiting for its turn.
  fn check_caller(self, user: saved_state.AppUser, _now: Moment) {
    hash = user.key_hash else return
    if @token_holder(hash) is none { fail error.new(401, code: "token_revoked") }
  }

  // These run after every change, and are proved for every route, including any added later.
  fn rules(before: State, after: State, edit tx: Tx) {
    // A new table won't compile until it's listed here.
    State { members, token_hashes, meetings, votes } = after

    is_record_unchanged = members.all_changes(before.members, (_, _, _) => false)
      and token_hashes.all_changes(before.token_hashes, (_, _, _) => false)
      and meetings.all_changes(before.meetings, (_, _, _) => false)
      and votes.all_changes(before.votes, (_, _, _) => false)
    kept_only_clerks =
      tx.keeps_rule("only a clerk keeps the record", tx.role >= clerk_role or is_record_unchanged)
    proved require kept_only_clerks

    only_adds = votes.all_old_rows(before.votes, _ => false)
    kept_history = tx.keeps_rule("what was recorded is never changed", only_adds)
    proved require kept_history

    votes_add_up = votes.all_changes(before.votes, (_, _, new_vote) => {
      vote = new_vote else return true
      meetings.get(vote.meeting_id)?.date == vote.date
        and vote.roll.miscount(seated_on(members, vote.date)) is none
    })

    kept_count = tx.keeps_rule("a vote counts each seated member once", votes_add_up)
    proved require kept_count
  }
}
