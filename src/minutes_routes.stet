// The routes for drafting a meeting's minutes, and for reading their versions.
import error
import json { Json }
import time { Date }
import server/http { Created, Reply, Request, Response, SignedIn, Staff }
import server/verbs { Verbs }
import ./minutes { Approval, Minutes, Origin, Version }
import ./paging { Listing, listing, Paging }
import ./refusals
import ./respelling { Respelling }
import ./state { database, State }
import ./wording { ChangeRequest, Passage, PassageText }

// This has room for the longest minutes, even if every byte is sent as a JSON escape.
const max_draft_body = 8_000_000

pub fn add_routes(edit router: http.Router<Text>) {
  router.with(http.Options { max_body: max_draft_body }, group => {
    group.write("POST /meetings/:meeting/minutes", add_draft)
  })

  router.write("POST /meetings/:meeting/minutes/revisions", revise)
  router.write("POST /meetings/:meeting/minutes/respellings", respell)
  router.read("GET /meetings/:meeting/minutes", show)
  router.read("GET /meetings/:meeting/minutes/versions", list_versions)
  router.read("GET /meetings/:meeting/minutes/versions/:number", show_version)
}

// A list of versions leaves out their passages.
data VersionView is Json {
  version: Int,
  saved_at: Moment,
  clerk: Text? = none,
  vote: Text? = none,
  passages: List<Passage>? = none,
}

type Status = draft | approved | corrected
data ApprovalView is Json { version: Int, vote: Text, date: Date }

data MinutesView is Json {
  meeting: Text,
  status: Status,
  approval: ApprovalView? = none,
  disputed_votes: List<Text>,
  current: VersionView,
  original: VersionView? = none,  // as approved, once they've been corrected
}

fn summary(version: Version) -> VersionView {
  view = VersionView { version: version.number, saved_at: version.saved_at }
  match version.origin {
    :clerk(name) => VersionView { ..view, clerk: name }
    :adopted(decision) => VersionView { ..view, vote: decision.vote_id }
  }
}

fn in_full(version: Version) -> VersionView {
  VersionView { ..summary(version), passages: version.passages }
}

spec fn shows_in_full(view: VersionView, version: Version) -> Bool {
  view.version == version.number and view.passages == version.passages
}

fn find(state: State, meeting: Str) -> MinutesView {
  claim succeeds == (state.minutes.row(meeting) is not none)
  claim if succeeds { result.disputed_votes == state.disputed_votes_on(meeting) }
  claim if succeeds and state.minutes.row(meeting) is some(stored) {
    shows_in_full(result.current, stored.current) and match stored.approval {
      none => result.status is :draft and result.original is none
      some(it) if it.version == stored.current.number =>
        result.status is :approved and result.original is none
      some(it) => result.status is :corrected
        and result.original is some(original)
        and state.versions.row((meeting, it.version)) is some(as_approved)
        and shows_in_full(original, as_approved)
    }
  }

  minutes = error.found(state.minutes.get(meeting))
  var view = MinutesView {
    meeting,
    status: :draft,
    disputed_votes: state.disputed_votes_on(meeting),
    current: in_full(minutes.current),
  }

  Approval { version, decision } = minutes.approval else return view
  view.status = :approved
  view.approval = ApprovalView { version, vote: decision.vote_id, date: decision.date }
  if version == minutes.current.number { return view }

  view.status = :corrected
  view.original =
    in_full(state.versions.get((meeting, version)) else panic("every version is stored"))
  view
}

data DraftInput is Json { passages: List<PassageText> }

fn add_draft(clerk: Staff<Text>, request: Request, meeting: Str, input: DraftInput) -> Response {
  database.write(request, clerk, (state, tx) => {
    if not state.meetings.has(meeting) { fail error.not_found() }
    if state.minutes.has(meeting) { fail refusals.of(:already_drafted) }

    minutes = Minutes.draft(input.passages, tx.user_id, tx.now) catch e { fail refusals.of(e) }
    state.save_version(meeting, minutes)
    Created(find(state, meeting)).respond()
  })
}

fn revise(clerk: Staff<Text>, request: Request, meeting: Str, input: ChangeRequest) -> Response {
  database.write(request, clerk, (state, tx) => {
    var minutes = error.found(state.minutes.get(meeting))
    change = minutes.change_for(input) catch e { fail refusals.of(e) }
    minutes.revise(change, tx.user_id, tx.now) catch e { fail refusals.of(e) }
    save_revised(edit state, meeting, minutes)
    Created(find(state, meeting)).respond()
  })
}

fn respell(clerk: Staff<Text>, request: Request, meeting: Str, input: Respelling) -> Response {
  database.write(request, clerk, (state, tx) => {
    save_respelled(edit state, meeting, input, tx.user_id, tx.now)
    Created(find(state, meeting)).respond()
  })
}

fn save_respelled(
  edit state: State,
  meeting: Str,
  respelling: Respelling,
  clerk: Str,
  now: Moment,
) {
  claim if fails { identical(state, old state) }
  claim if succeeds {
    (old state).minutes.row(meeting) is some(was)
      and state.minutes.row(meeting) is some(saved)
      and wording.respells(respelling, was.current.passages, saved.current.passages)
      and saved.current.number == was.current.number + 1
      and saved.current.origin == Origin.clerk(clerk)
      and saved.approval == was.approval
      and state.only_adds_version(old state, meeting, saved.current)
  }

  var minutes = error.found(state.minutes.get(meeting))
  minutes.respell(respelling, clerk, now) catch e { fail refusals.of(e) }
  save_revised(edit state, meeting, minutes)
}

// Saves a clerk's new version, unless that would outdate an open amendment.
fn save_revised(edit state: State, meeting: Str, take revised: Minutes) {
  would_outdate = error.found(state.minutes.read(meeting, stored => {
    state.would_outdate_proposal(meeting, stored.current.passages, revised.current.passages)
  }))

  if would_outdate { fail refusals.of(:amendments_open) }
  state.save_version(meeting, revised)
}

fn show(_: SignedIn<Text>, request: Request, meeting: Str) -> MinutesView {
  database.read(request, state => find(state, meeting))
}

fn list_versions(
  _: SignedIn<Text>,
  request: Request,
  meeting: Str,
  wanted: Paging,
) -> Listing<VersionView> {
  database.read(request, state => {
    if not state.minutes.has(meeting) { fail error.not_found() }
    versions = state.versions.all().under(meeting)
    listing(versions.page(wanted.from, wanted.limit, (_, version) => some(summary(version))))
  })
}

fn show_version(_: SignedIn<Text>, request: Request, meeting: Str, number: Int) -> VersionView {
  database.read(request, state => in_full(error.found(state.versions.get((meeting, number)))))
}
