// The stored data, and its indexes. The parts in state/ answer questions about it, and rules.stet
// has the rules that every change to it has to follow. A vote is called standing if it isn't void.
part state/open_proposals, state/lapsing, state/seating, state/vote_dates, state/voiding
part rules, rules/minutes, rules/proposals, rules/votes, rules/rectifications
part rules/members_and_meetings

import time { Date }
import server/saved_state { Tx }
import server/store
import ./meeting { FormerMeeting, Meeting }
import ./minutes { Decision, Minutes, Origin, Version }
import ./proposal { Kind, monthly_allowance, Proposal }
import ./rectification { Rectification, RollChange, SeatChange }
import ./refusals
import ./roll { Roll }
import ./seats { FormerName, Member, Name }
import ./vote { earliest_zone_offset, Subject, VersionRef, Vote }
import ./wording { Passage }

pub const member_role = 0
pub const clerk_role = 1

// The id of the meeting whose minutes it would change, and its own.
pub type ProposalKey = (Text, Text)

pub type Members = store.Table<Text, Member>
pub type Votes = store.Table<Text, Vote, store.InMemory, VoteIndexes>

pub type State {
  pub members: Members = store.Table(),
  // By member. It's private, so that no route can show a hash, or who has a token.
  token_hashes: store.Table<Text, Text, store.InMemory, TokenIndexes> = store.Table(),
  pub meetings: store.Table<Text, Meeting, store.InMemory, MeetingIndexes> = store.Table(),
  pub votes: Votes = store.Table(),
  pub rectifications: store.Table<Text, Rectification> = store.Table(),
  pub minutes: store.Table<Text, Minutes> = store.Table(),          // by meeting
  pub versions: store.Table<(Text, Int), Version> = store.Table(),  // by meeting and number
  pub proposals: store.Table<ProposalKey, Proposal, store.InMemory, ProposalIndexes> =
    store.Table(),
}

pub State is store.Tables

pub const database = saved_state.Database<State>.new()

pub data TokenIndexes { hash: store.Index<Text> }

TokenIndexes is store.Indexes<Text, Text> {
  fn add_keys(edit self, _member_id: Text, hash: Text) { @hash.add_unique(hash) }
}

pub data MeetingIndexes { date: store.Index<Date> }

MeetingIndexes is store.Indexes<Text, Meeting> {
  fn add_keys(edit self, _id: Text, meeting: Meeting) { @date.add(meeting.date) }
}

pub data VoteIndexes {
  taken_at: store.Index<Text>,

  // These leave out the votes that are void.
  standing_at: store.Index<Text>,
  minutes_of: store.Index<Text>,
  disputed_on: store.Index<Text>,
  proposal: store.Index<ProposalKey>,
}

pub VoteIndexes is store.Indexes<Text, Vote> {
  fn add_keys(edit self, _id: Text, vote: Vote) {
    @taken_at.add(vote.meeting_id)
    if vote.is_void { return }

    @standing_at.add(vote.meeting_id)
    if vote.subject.minutes_of() is some(meeting_id) {
      @minutes_of.add(meeting_id)
      if vote.is_disputed { @disputed_on.add(meeting_id) }
    }

    // A proposal is decided only once.
    if vote.subject is :proposal(it) { @proposal.add_unique((it.minutes_of, it.id)) }
  }
}

pub data ProposalIndexes {
  author: store.Index<(Text, Text)>,
  passage: store.Index<(Text, Int)>,
  allowance: store.Index<(Text, Date)>,
}

ProposalIndexes is store.Indexes<ProposalKey, Proposal> {
  fn add_keys(edit self, key: ProposalKey, proposal: Proposal) {
    @author.add((key.0, proposal.member_id))
    @passage.add((key.0, proposal.change.target.id))
    @allowance.add_amount(proposal.charged_to(), proposal.stored_bytes())
  }
}

// Returns the ids of the standing votes on these minutes that are disputed, in the order of entry.
pub fn State.disputed_votes_on(self, meeting_id: Str) -> List<Text> {
  claim every vote_id: Text {
    result.has(vote_id)
      == (@votes.row(vote_id) is some(vote)
        and vote.subject.minutes_of() == meeting_id
        and vote.is_disputed
        and not vote.is_void)
  }

  @votes.all_with_key(it => it.disputed_on, meeting_id).keys()
}

// Whether the proposals that are stored for this one's member and month fit in their allowance.
pub fn State.is_within_allowance(self, proposal: Proposal) -> Bool {
  @proposals.sum_by(it => it.allowance, proposal.charged_to()) <= monthly_allowance
}

// Saves minutes that have a new version, and adds that to their history.
pub fn State.save_version(edit self, meeting_id: Str, take minutes: Minutes) {
  @versions.insert((meeting_id, minutes.current.number), minutes.current)
  @minutes.put(meeting_id, minutes)
}

// Whether this differs from `before` only in these minutes, and in having this version of them.
pub spec fn State.only_adds_version(self, before: State, meeting_id: Text, added: Version) -> Bool {
  key = (meeting_id, added.number)
  identical(self, State { ..before, minutes: @minutes, versions: @versions })
    and @minutes.differs_only_at(before.minutes, meeting_id)
    and @versions.differs_only_at(before.versions, key)
    and before.versions.row(key) is none
    and @versions.row(key) == added
}

// Returns the id of the member whose token has this hash.
pub fn State.token_holder(self, hash: Str) -> Text? {
  claim every id: Text { (result == id) == (@token_hashes.row(id) == hash) }

  (member_id, _) = try @token_hashes.find(it => it.hash, hash)
  member_id
}

pub fn State.set_token(edit self, member_id: Str, hash: Str) { @token_hashes.put(member_id, hash) }
pub fn State.revoke_token(edit self, member_id: Str) { @token_hashes.remove(member_id) }
