// The routes for votes.
import error
import json { Json }
import time { Date }
import server/http { Created, Reply, Request, Response, SignedIn, Staff }
import server/verbs { Verbs }
import ./paging { Listing, listing, Paging }
import ./roll { Roll }
import ./state { database, State }
import ./vote { Subject, Vote }
import ./voting

pub fn add_routes(edit router: http.Router<Text>) {
  router.write("POST /meetings/:meeting/votes", enter)
  router.read("GET /meetings/:meeting/votes", list)
  router.read("GET /votes/:id", show)
}

data VoteInput is Json { subject: Subject, roll: Roll }

data VoteView is Json {
  id: Text,
  meeting: Text,
  date: Date,
  subject: Subject,
  roll: Roll,
  carried: Bool,
  entered_by: Text,
  entered_at: Moment,
  void: Bool,
  disputed: Bool,
  rectifications: List<Text>,
}

fn view(id: Str, vote: Vote) -> VoteView {
  VoteView {
    id,
    meeting: vote.meeting_id,
    date: vote.date,
    subject: vote.subject,
    roll: vote.roll,
    carried: vote.roll.carries(),
    entered_by: vote.entered_by,
    entered_at: vote.entered_at,
    void: vote.is_void,
    disputed: vote.is_disputed,
    rectifications: vote.rectifications,
  }
}

fn find(state: State, id: Str) -> VoteView { view(id, error.found(state.votes.get(id))) }

fn enter(clerk: Staff<Text>, request: Request, meeting: Str, input: VoteInput) -> Response {
  database.write(request, clerk, (state, tx) => {
    id = voting.enter(edit state, edit tx, meeting, input.subject, input.roll)
    Created(find(state, id)).respond()
  })
}

fn list(_: SignedIn<Text>, request: Request, meeting: Str, wanted: Paging) -> Listing<VoteView> {
  database.read(request, state => {
    if not state.meetings.has(meeting) { fail error.not_found() }
    votes = state.votes.all_with_key(it => it.taken_at, meeting)
    listing(votes.page(wanted.from, wanted.limit, (id, vote) => some(view(id, vote))))
  })
}

fn show(_: SignedIn<Text>, request: Request, id: Str) -> VoteView {
  database.read(request, state => find(state, id))
}
