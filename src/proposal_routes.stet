// The routes by which members propose changes to the minutes.
import error
import json { Json }
import time
import server/http { Created, Reply, Request, Response, SignedIn }
import server/verbs { Verbs }
import ./minutes { Minutes }
import ./paging { Listing, listing, Paging }
import ./proposal { Kind, Proposal }
import ./refusals
import ./state { database, decides, member_role, ProposalKey, State }
import ./wording { Change, ChangeRequest }

// This is for each member and each meeting's minutes, since each amendment needs a vote. The
// refusal `too_many_proposals` quotes it.
const max_proposals = 200

pub fn add_routes(edit router: http.Router<Text>) {
  router.write("POST /meetings/:meeting/minutes/amendments", propose_amendment)
  router.write("POST /meetings/:meeting/minutes/corrections", propose_correction)
  router.read("GET /meetings/:meeting/minutes/proposals", list)
  router.read("GET /meetings/:meeting/minutes/proposals/:id", show)
}

type Status = open | outdated | adopted | rejected | lapsed

data ProposalView is Json {
  id: Text,
  kind: Kind,
  status: Status,
  vote: Text?,
  change: Change,
  written_against: Int,
  member: Text,
  proposed_at: Moment,
}

fn view(state: State, minutes: Minutes, key: ProposalKey, proposal: Proposal) -> ProposalView {
  spec is_lapsed = not state.is_decided(key) and state.is_lapsed(minutes, key.1)
  claim (result.status is :lapsed) == is_lapsed
  claim if is_lapsed { result.vote == minutes.approval?.decision.vote_id }

  // On a draft, it's shown as open just when it would hold up approval.
  claim (result.status is :open)
    == (not state.is_decided(key)
      and not is_lapsed
      and minutes.current.passages.has(proposal.change.target))
  claim (result.status is :adopted | :rejected) == state.is_decided(key)
  claim if state.is_decided(key) {
    result.vote is some(id)
      and state.votes.row(id) is some(vote)
      and decides(vote, key)
      and (result.status is :adopted) == vote.roll.carries()
  }

  (status, vote_id): (Status, Text?) = match state.deciding_vote(key) {
    some((id, vote)) => (if vote.roll.carries() { :adopted } else { :rejected }, id)
    none if state.has_lapsed(minutes, key.1) => (:lapsed, minutes.approval?.decision.vote_id)
    none => (if minutes.has_target_of(proposal.change) { :open } else { :outdated }, none)
  }

  ProposalView {
    id: key.1,
    kind: proposal.kind,
    status,
    vote: vote_id,
    change: proposal.change,
    written_against: proposal.version,
    member: proposal.member_id,
    proposed_at: proposal.proposed_at,
  }
}

fn find(state: State, meeting: Str, id: Str) -> ProposalView {
  proposal = error.found(state.proposals.get((meeting, id)))
  view(state, error.found(state.minutes.get(meeting)), (meeting, id), proposal)
}

fn propose_amendment(
  caller: SignedIn<Text>,
  request: Request,
  meeting: Str,
  input: ChangeRequest,
) -> Response {
  propose(caller, request, meeting, :amendment, input)
}

fn propose_correction(
  caller: SignedIn<Text>,
  request: Request,
  meeting: Str,
  input: ChangeRequest,
) -> Response {
  propose(caller, request, meeting, :correction, input)
}

fn propose(
  caller: SignedIn<Text>,
  request: Request,
  meeting: Str,
  kind: Kind,
  input: ChangeRequest,
) -> Response {
  database.write(request, caller, (state, tx) => {
    is_seated =
      state.members.get(tx.user_id) is some(member) and member.is_seated_on(time.date(tx.now))
    if tx.role != member_role or not is_seated { fail refusals.of(:proposer_not_seated) }

    minutes = error.found(state.minutes.get(meeting))
    if state.proposals.count_by(it => it.author, (meeting, tx.user_id)) >= max_proposals {
      fail refusals.of(:too_many_proposals)
    }

    proposal = minutes.propose(kind, input, tx.user_id, tx.now) catch e { fail refusals.of(e) }
    id = tx.new_id()
    state.proposals.insert((meeting, id), proposal)
    if not state.is_within_allowance(proposal) { fail refusals.of(:over_allowance) }

    Created(find(state, meeting, id)).respond()
  })
}

fn list(
  _: SignedIn<Text>,
  request: Request,
  meeting: Str,
  wanted: Paging,
) -> Listing<ProposalView> {
  database.read(request, state => {
    minutes = error.found(state.minutes.get(meeting))
    proposals = state.proposals.all().under(meeting)
    listing(proposals.page(wanted.from, wanted.limit, (key, proposal) => {
      some(view(state, minutes, key, proposal))
    }))
  })
}

fn show(_: SignedIn<Text>, request: Request, meeting: Str, id: Str) -> ProposalView {
  database.read(request, state => find(state, meeting, id))
}
