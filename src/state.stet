// The stored data. rules.stet has the rules that every change to it has to follow. A vote is
// called standing if it isn't void.
part rules, invariants

import json { Json }
import time { Date }
import server/saved_state { Tx }
import server/store
import ./minutes { Decision, Minutes, Origin, Version }
import ./proposal { Kind, monthly_allowance, Proposal }
import ./rectification { Rectification, RollChange, SeatChange }
import ./refusals
import ./roll { Roll }
import ./seats { FormerName, Member, Name }
import ./vote { earliest_zone_offset, Subject, VersionRef, Vote }
import ./wording { Passage }

pub const member_role = 0
pub const clerk_role = 1

// A date and a title that stood until this clerk changed one or both.
pub data FormerMeeting is Json { date: Date, title: Name, until: Moment, clerk: Text }

// The oldest of what it formerly was comes first.
pub data Meeting { date: Date, title: Name, formerly: List<FormerMeeting> = [] }

// Gives the meeting this date and title, and keeps those that it had if either is different.
pub fn Meeting.update(edit self, date: Date, title: Name, clerk: Str, now: Moment) {
  if date == @date and title == @title { return }
  @formerly.push(FormerMeeting { date: @date, title: @title, until: now, clerk })
  @date = date
  @title = title
}

// The id of the meeting whose minutes it would change, and its own.
pub type ProposalKey = (Text, Text)

pub type Members = store.Table<Text, Member>
pub type Votes = store.Table<Text, Vote, store.InMemory, VoteIndexes>

pub type State {
  pub members: Members = store.Table(),
  // By member. It's private, so that no route can show a hash, or who has a token.
  token_hashes: store.Table<Text, Text, store.InMemory, TokenIndexes> = store.Table(),
  pub meetings: store.Table<Text, Meeting, store.InMemory, MeetingIndexes> = store.Table(),
  pub votes: Votes = store.Table(),
  pub rectifications: store.Table<Text, Rectification> = store.Table(),
  pub minutes: store.Table<Text, Minutes> = store.Table(),          // by meeting
  pub versions: store.Table<(Text, Int), Version> = store.Table(),  // by meeting and number
  pub proposals: store.Table<ProposalKey, Proposal, store.InMemory, ProposalIndexes> =
    store.Table(),
}

pub State is store.Tables

pub const database = saved_state.Database<State>.new()

pub data TokenIndexes { hash: store.Index<Text> }

TokenIndexes is store.Indexes<Text, Text> {
  fn add_keys(edit self, _member_id: Text, hash: Text) { @hash.add_unique(hash) }
}

pub data MeetingIndexes { date: store.Index<Date> }

MeetingIndexes is store.Indexes<Text, Meeting> {
  fn add_keys(edit self, _id: Text, meeting: Meeting) { @date.add(meeting.date) }
}

pub data VoteIndexes {
  taken_at: store.Index<Text>,

  // These leave out the votes that are void.
  standing_at: store.Index<Text>,
  minutes_of: store.Index<Text>,
  disputed_on: store.Index<Text>,
  proposal: store.Index<ProposalKey>,
}

pub VoteIndexes is store.Indexes<Text, Vote> {
  fn add_keys(edit self, _id: Text, vote: Vote) {
    @taken_at.add(vote.meeting_id)
    if vote.is_void { return }

    @standing_at.add(vote.meeting_id)
    if vote.subject.minutes_of() is some(meeting_id) {
      @minutes_of.add(meeting_id)
      if vote.is_disputed { @disputed_on.add(meeting_id) }
    }

    // A proposal is decided only once.
    if vote.subject is :proposal(it) { @proposal.add_unique((it.minutes_of, it.id)) }
  }
}

pub data ProposalIndexes {
  author: store.Index<(Text, Text)>,
  passage: store.Index<(Text, Int)>,
  allowance: store.Index<(Text, Date)>,
}

ProposalIndexes is store.Indexes<ProposalKey, Proposal> {
  fn add_keys(edit self, key: ProposalKey, proposal: Proposal) {
    @author.add((key.0, proposal.member_id))
    @passage.add((key.0, proposal.change.target.id))
    @allowance.add_amount(proposal.charged_to(), proposal.stored_bytes())
  }
}

pub fn seated_on(members: Members, date: Date) -> Set<Text> {
  claim every id: Text {
    result.has(id) == (members.row(id) is some(member) and member.is_seated_on(date))
  }

  var seated = Set<Text>()
  for row in members.all() {
    if row.read(member => member.is_seated_on(date)) { seated.add(row.key()) }
  }

  seated
}

pub spec fn State.is_seated(self, member_id: Text, date: Date) -> Bool {
  @members.row(member_id) is some(member) and member.is_seated_on(date)
}

// Whether every standing vote still adds up if a member's row is replaced. None stands for no row.
pub fn keeps_votes_whole(votes: Votes, was: Member?, now: Member?) -> Bool {
  claim result == every id: Text {
    if votes.row(id) is some(vote) and not vote.is_void {
      has_seat(was, vote.date) == has_seat(now, vote.date)
    }
  }

  for row in votes.all() {
    (date, is_void) = row.read(vote => (vote.date, vote.is_void))
    if not is_void and has_seat(was, date) != has_seat(now, date) { return false }
  }

  true
}

// Returns the id of a standing vote whose seats this changes, without giving it a roll.
pub fn vote_contradicted_by(votes: Votes, made: Rectification) -> Text? {
  claim (result is none) == every id: Text { not contradicts(votes, made, id) }
  claim if result is some(id) { contradicts(votes, made, id) }

  if made.seats.is_empty() { return none }
  recounted = Set.of(made.rolls.map(it => it.vote))
  for row in votes.all() {
    (date, is_void) = row.read(vote => (vote.date, vote.is_void))
    if is_void or recounted.has(row.key()) { continue }
    if made.seats.any(it => it.affects(date)) { return row.key() }
  }

  none
}

spec fn contradicts(votes: Votes, made: Rectification, vote_id: Text) -> Bool {
  votes.row(vote_id) is some(vote)
    and not vote.is_void
    and every it in made.rolls { it.vote != vote_id }
    and any it in made.seats { it.affects(vote.date) }
}

fn has_seat(member: Member?, date: Date) -> Bool { member is some(it) and it.is_seated_on(date) }

// Whether a standing vote was taken at this meeting, or about its minutes.
pub fn State.has_votes_on(self, meeting_id: Str) -> Bool {
  claim result == any vote_id: Text {
    @votes.row(vote_id) is some(vote)
      and not vote.is_void
      and (vote.meeting_id == meeting_id or vote.subject.minutes_of() == meeting_id)
  }

  @votes.count_by(it => it.standing_at, meeting_id) > 0
    or @votes.count_by(it => it.minutes_of, meeting_id) > 0
}

// Whether a standing vote on these minutes, carried or lost, has a later date than this.
pub fn State.has_vote_after(self, meeting_id: Str, date: Date) -> Bool {
  claim result == any vote_id: Text {
    @votes.row(vote_id) is some(vote)
      and vote.subject.minutes_of() == meeting_id
      and vote.date > date
      and not vote.is_void
  }

  for row in @votes.all_with_key(it => it.minutes_of, meeting_id) {
    if row.read(vote => vote.date > date) { return true }
  }

  false
}

// Returns the ids of the standing votes on these minutes that are disputed, in the order of entry.
pub fn State.disputed_votes_on(self, meeting_id: Str) -> List<Text> {
  claim every vote_id: Text {
    result.has(vote_id)
      == (@votes.row(vote_id) is some(vote)
        and vote.subject.minutes_of() == meeting_id
        and vote.is_disputed
        and not vote.is_void)
  }

  @votes.all_with_key(it => it.disputed_on, meeting_id).keys()
}

// Whether a vote with a later date than this put in the passage that this proposal names.
pub fn State.names_later_passage(self, meeting_id: Str, proposal: Proposal, date: Date) -> Bool {
  spec is_quoted = @shows(meeting_id, proposal.version, proposal.change.target)
  spec is_later = @was_put_in_after(meeting_id, proposal.change.target, date)
  claim if is_quoted and result { is_later }
  claim if is_quoted and is_later and @puts_in_once(meeting_id, proposal.change.target) { result }

  // A passage never comes back, so the versions that have it are all in a row, and can be halved.
  passage = proposal.change.target
  var lacks = 0, has = proposal.version
  while lacks + 1 < has {
    invariant lacks == 0 or (0 < lacks < has and not @shows(meeting_id, lacks, passage))
    invariant has == proposal.version or @shows(meeting_id, has, passage)

    middle = lacks + (has - lacks) / 2
    is_there = @versions.read((meeting_id, middle), version => version.passages.has(passage))
    if is_there == true { has = middle } else { lacks = middle }
  }

  @versions.read((meeting_id, has), version => {
    version.origin is :adopted(decision) and decision.date > date
  }) == true
}

// Returns the vote that decided this proposal, after its id.
pub fn State.vote_on(self, key: ProposalKey) -> (Text, Vote)? {
  claim (result is not none) == @is_decided(key)
  claim if result is some((vote_id, vote)) { @votes.row(vote_id) == vote and is_on(vote, key) }

  @votes.find(it => it.proposal, key)
}

// Unlike `vote_on`, this doesn't copy the vote and its roll.
fn State.has_had_vote(self, key: ProposalKey) -> Bool {
  claim result == @is_decided(key)

  @votes.count_by(it => it.proposal, key) > 0
}

pub spec fn State.is_decided(self, key: ProposalKey) -> Bool {
  any vote_id: Text { @votes.row(vote_id) is some(vote) and is_on(vote, key) }
}

pub spec fn is_on(vote: Vote, key: ProposalKey) -> Bool {
  not vote.is_void and vote.subject is :proposal(it) and it.minutes_of == key.0 and it.id == key.1
}

// Whether this is a proposal that has had no vote, and whose passage is still in these minutes.
pub spec fn State.is_waiting(self, key: ProposalKey, minutes: Minutes) -> Bool {
  @proposals.row(key) is some(proposal)
    and not @is_decided(key)
    and minutes.current.passages.has(proposal.change.target)
}

// Whether this is an amendment that was sent once the date had begun somewhere on Earth.
spec fn State.is_late_for(self, key: ProposalKey, date: Date) -> Bool {
  @proposals.row(key) is some(proposal)
    and proposal.kind is :amendment
    and proposal.proposed_at >= date.start_of_day() - 14h
}

pub spec fn State.names_only_late_ones(
  self,
  approval: VersionRef,
  minutes: Minutes,
  date: Date,
) -> Bool {
  approval.lapsing.all_distinct(id => id) and every id in approval.lapsing {
    @is_waiting((approval.minutes_of, id), minutes)
      and @is_late_for((approval.minutes_of, id), date)
  }
}

// Whether all that this approval names as lapsing may do so, at a meeting on this date.
pub fn State.can_lapse(self, approval: VersionRef, minutes: Minutes, date: Date) -> Bool {
  claim result == @names_only_late_ones(approval, minutes, date)

  passages = Set.of(minutes.current.passages)
  day_began = date.start_of_day() - earliest_zone_offset
  Set.of(approval.lapsing).size == approval.lapsing.size and approval.lapsing.all(id => {
    key = (approval.minutes_of, id)
    fits = @proposals.read(key, proposal => {
      proposal.kind is :amendment
        and proposal.proposed_at >= day_began
        and passages.has(proposal.change.target)
    })

    fits == true and not @has_had_vote(key)
  })
}

// Whether the vote that approved these minutes named this proposal as lapsing.
pub fn State.has_lapsed(self, minutes: Minutes, proposal_id: Str) -> Bool {
  claim result == @is_lapsed(minutes, proposal_id)

  approval = minutes.approval else return false
  @votes.read(approval.decision.vote_id, vote => {
    vote.subject is :approval(it) and it.lapsing.has(proposal_id)
  }) == true
}

pub spec fn State.is_lapsed(self, minutes: Minutes, proposal_id: Text) -> Bool {
  minutes.approval is some(approval)
    and @votes.row(approval.decision.vote_id)?.subject is some(:approval(it))
    and it.lapsing.has(proposal_id)
}

// Whether a proposal on these minutes is waiting for its vote, other than those with these ids.
pub fn State.has_open_proposal(self, meeting_id: Str, minutes: Minutes, except: [Text]) -> Bool {
  claim result == any id: Text {
    @is_waiting((meeting_id, id), minutes) and not except.has(id)
  }

  // This never visits an outdated proposal, and there may be very many.
  excepted = Set.of(except)
  minutes.current.passages.any(passage => @has_open_proposal_on(meeting_id, passage, excepted))
}

fn State.has_open_proposal_on(self, meeting_id: Str, passage: Passage, except: Set<Text>) -> Bool {
  claim result == any id: Text {
    @proposals.row((meeting_id, id))?.change.target == passage
      and not @is_decided((meeting_id, id))
      and not except.has(id)
  }

  // The passage is compared last, since it may be long.
  @proposals_on(meeting_id, passage.id).any(key => {
    not except.has(key.1)
      and not @has_had_vote(key)
      and @proposals.read(key, proposal => proposal.change.target == passage) == true
  })
}

// Whether a proposal on these minutes names one of these passages, and has had no vote.
pub fn State.awaits_vote_on(self, meeting_id: Str, passage_ids: Set<Int>) -> Bool {
  claim result == any id: Text {
    @proposals.row((meeting_id, id)) is some(proposal)
      and passage_ids.has(proposal.change.target.id)
      and not @is_decided((meeting_id, id))
  }

  passage_ids.any(id => @proposals_on(meeting_id, id).any(key => not @has_had_vote(key)))
}

// Returns the keys of the proposals on these minutes that name this passage.
fn State.proposals_on(self, meeting_id: Str, passage_id: Int) -> List<ProposalKey> {
  claim every key: ProposalKey {
    result.has(key) == (key.0 == meeting_id and @proposals.row(key)?.change.target.id == passage_id)
  }

  @proposals.all_with_key(it => it.passage, (meeting_id, passage_id)).keys()
}

// Whether this vote changed no minutes, and any proposal that it rejected could be open again.
pub fn State.can_void(self, vote: Vote) -> Bool {
  if vote.subject is :motion(_) { return true }
  if vote.roll.carries() { return false }
  :proposal(it) = vote.subject else return true
  (kind, target) = @proposals.read(
    (it.minutes_of, it.id),
    proposal => (proposal.kind, copy proposal.change.target),
  ) else return false
  @minutes.read(it.minutes_of, minutes => {
    minutes.current.passages.has(target) and (kind is :correction or minutes.approval is none)
  }) == true
}

// Whether the proposals that are stored for this one's member and month fit in their allowance.
pub fn State.is_within_allowance(self, proposal: Proposal) -> Bool {
  @proposals.sum_by(it => it.allowance, proposal.charged_to()) <= monthly_allowance
}

// Saves minutes that have a new version, and adds that to their history.
pub fn State.save_version(edit self, meeting_id: Str, take minutes: Minutes) {
  @versions.insert((meeting_id, minutes.current.number), minutes.current)
  @minutes.put(meeting_id, minutes)
}

// Whether this differs from `before` only in these minutes, and in having this version of them.
pub spec fn State.only_adds_version(self, before: State, meeting_id: Text, added: Version) -> Bool {
  key = (meeting_id, added.number)
  identical(self, State { ..before, minutes: @minutes, versions: @versions })
    and @minutes.differs_only_at(before.minutes, meeting_id)
    and @versions.differs_only_at(before.versions, key)
    and before.versions.row(key) is none
    and @versions.row(key) == added
}

// Returns the id of the member whose token has this hash.
pub fn State.token_holder(self, hash: Str) -> Text? {
  claim every id: Text { (result == id) == (@token_hashes.row(id) == hash) }

  (member_id, _) = try @token_hashes.find(it => it.hash, hash)
  member_id
}

pub fn State.set_token(edit self, member_id: Str, hash: Str) { @token_hashes.put(member_id, hash) }
pub fn State.revoke_token(edit self, member_id: Str) { @token_hashes.remove(member_id) }
