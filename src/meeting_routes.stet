// The routes for meetings.
import error
import json { Json }
import time { Date }
import server/http { Created, Reply, Request, Response, SignedIn, Staff }
import server/verbs { Verbs }
import ./meeting { FormerMeeting, Meeting }
import ./paging { Listing, listing, Paging }
import ./refusals
import ./seats { Name }
import ./state { database }

pub fn add_routes(edit router: http.Router<Text>) {
  router.write("POST /meetings", add)
  router.read("GET /meetings", list)
  router.read("GET /meetings/:id", show)
  router.write("PUT /meetings/:id", update)
}

data MeetingInput is Json { date: Date, title: Name }
data MeetingView is Json { id: Text, date: Date, title: Text, formerly: List<FormerMeeting> }

fn view(id: Str, meeting: Meeting) -> MeetingView {
  MeetingView { id, date: meeting.date, title: meeting.title, formerly: meeting.formerly }
}

fn add(clerk: Staff<Text>, request: Request, input: MeetingInput) -> Response {
  database.write(request, clerk, (state, tx) => {
    id = tx.new_id()
    meeting = Meeting { date: input.date, title: input.title }
    state.meetings.insert(id, meeting)
    Created(view(id, meeting)).respond()
  })
}

fn list(_: SignedIn<Text>, request: Request, wanted: Paging) -> Listing<MeetingView> {
  database.read(request, state => {
    latest_first = state.meetings.all_by(it => it.date).reversed()
    listing(latest_first.page(wanted.from, wanted.limit, (id, meeting) => some(view(id, meeting))))
  })
}

fn show(_: SignedIn<Text>, request: Request, id: Str) -> MeetingView {
  database.read(request, state => view(id, error.found(state.meetings.get(id))))
}

fn update(clerk: Staff<Text>, request: Request, id: Str, input: MeetingInput) -> Response {
  database.write(request, clerk, (state, tx) => {
    var meeting = error.found(state.meetings.get(id))
    if state.is_meeting_relied_on(id) { fail refusals.of(:meeting_relied_on) }

    meeting.update(input.date, input.title, tx.user_id, tx.now)
    state.meetings.put(id, meeting)
    http.json_of(200, view(id, meeting))
  })
}
