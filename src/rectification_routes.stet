// The routes for rectifications.
import error
import json { Json }
import server/http { Created, Reply, Request, Response, SignedIn, Staff }
import server/verbs { Verbs }
import ./paging { Listing, listing, Paging }
import ./rectification { Rectification, RectificationRequest, RollChange, SeatChange }
import ./rectifying
import ./state { database, State }

pub fn add_routes(edit router: http.Router<Text>) {
  // One request may rewrite 1,000 votes of 256 KiB each, which the usual limits would stop.
  router.with(http.Options { max_body: 8_000_000, cpu: 30s, memory: 2 << 30 }, group => {
    group.write("POST /rectifications", add)
  })

  router.read("GET /rectifications", list)
  router.read("GET /rectifications/:id", show)
}

// A list of rectifications leaves out what each one changed.
data RectificationView is Json {
  id: Text,
  reason: Text,
  clerk: Text,
  at: Moment,
  rolls: List<RollChange>? = none,
  void: List<Text>? = none,
  disputed: List<Text>? = none,
  seats: List<SeatChange>? = none,
}

fn summary(id: Str, saved: Rectification) -> RectificationView {
  RectificationView { id, reason: saved.reason, clerk: saved.clerk, at: saved.at }
}

fn in_full(id: Str, saved: Rectification) -> RectificationView {
  RectificationView {
    ..summary(id, saved),
    rolls: saved.rolls,
    void: saved.void,
    disputed: saved.disputed,
    seats: saved.seats,
  }
}

fn find(state: State, id: Str) -> RectificationView {
  error.found(state.rectifications.read(id, saved => in_full(id, saved)))
}

fn add(clerk: Staff<Text>, request: Request, input: RectificationRequest) -> Response {
  database.write(request, clerk, (state, tx) => {
    id = rectifying.rectify(edit state, edit tx, input)
    Created(find(state, id)).respond()
  })
}

fn list(_: SignedIn<Text>, request: Request, wanted: Paging) -> Listing<RectificationView> {
  database.read(request, state => {
    oldest_first = state.rectifications.all()
    listing(oldest_first.page(wanted.from, wanted.limit, (id, saved) => some(summary(id, saved))))
  })
}

fn show(_: SignedIn<Text>, request: Request, id: Str) -> RectificationView {
  database.read(request, state => find(state, id))
}
