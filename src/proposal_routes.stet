// The routes by which members propose changes to the minutes.
import error
import json { Json }
import time
import server/http { Created, Reply, Request, Response, SignedIn }
import server/verbs { Verbs }
import ./minutes { Minutes }
import ./paging { Listing, listing, Paging }
import ./proposal { Kind, Proposal }
import ./refusals
import ./state { database, member_role, State }
import ./wording { Change, ChangeRequest }

// This is for each member and each meeting's minutes, so that nobody can fill the store.
const max_proposals = 200

pub fn add_routes(edit router: http.Router<Text>) {
  router.write("POST /meetings/:meeting/minutes/amendments", propose_amendment)
  router.read("GET /meetings/:meeting/minutes/proposals", list)
  router.read("GET /meetings/:meeting/minutes/proposals/:id", show)
}

type Status = open | outdated

data ProposalView is Json {
  id: Text,
  kind: Kind,
  status: Status,
  change: Change,
  written_against: Int,
  member: Text,
  proposed_at: Moment,
}

fn view(minutes: Minutes, id: Str, proposal: Proposal) -> ProposalView {
  ProposalView {
    id,
    kind: proposal.kind,
    status: if minutes.has_target_of(proposal.change) { :open } else { :outdated },
    change: proposal.change,
    written_against: proposal.version,
    member: proposal.member_id,
    proposed_at: proposal.proposed_at,
  }
}

fn find(state: State, meeting: Str, id: Str) -> ProposalView {
  view(error.found(state.minutes.get(meeting)), id, error.found(state.proposals.get((meeting, id))))
}

fn propose_amendment(
  caller: SignedIn<Text>,
  request: Request,
  meeting: Str,
  input: ChangeRequest,
) -> Response {
  propose(caller, request, meeting, :amendment, input)
}

fn propose(
  caller: SignedIn<Text>,
  request: Request,
  meeting: Str,
  kind: Kind,
  input: ChangeRequest,
) -> Response {
  database.write(request, caller, (state, tx) => {
    is_seated =
      state.members.get(tx.user_id) is some(member) and member.is_seated_on(time.date(tx.now))
    if tx.role != member_role or not is_seated {
      fail error.forbidden("only a member who is seated today may propose", code: "not_seated")
    }

    minutes = error.found(state.minutes.get(meeting))
    if state.proposals.count_by(it => it.author, (meeting, tx.user_id)) >= max_proposals {
      fail error.conflict(
        "you've made {max_proposals} on these minutes",
        code: "too_many_proposals",
      )
    }

    proposal = minutes.propose(kind, input, tx.user_id, tx.now) catch e { fail refusals.of(e) }
    id = tx.new_id()
    state.proposals.insert((meeting, id), proposal)
    Created(find(state, meeting, id)).respond()
  })
}

fn list(
  _: SignedIn<Text>,
  request: Request,
  meeting: Str,
  wanted: Paging,
) -> Listing<ProposalView> {
  database.read(request, state => {
    minutes = error.found(state.minutes.get(meeting))
    proposals = state.proposals.all().under(meeting)
    listing(proposals.page(wanted.from, wanted.limit, ((_, id), proposal) => {
      some(view(minutes, id, proposal))
    }))
  })
}

fn show(_: SignedIn<Text>, request: Request, meeting: Str, id: Str) -> ProposalView {
  database.read(request, state => find(state, meeting, id))
}
