// The routes for members, their seats and their tokens.
import codec
import error
import json { Json }
import time { Date }
import server/auth
import server/http { Created, Reply, Request, Response, SignedIn, Staff }
import server/verbs { Verbs }
import ./paging { Listing, listing, Paging }
import ./refusals
import ./seats { FormerName, Member, Name, Term, Terms }
import ./state { database, keeps_votes_whole, State }

pub fn add_routes(edit router: http.Router<Text>) {
  router.write("POST /members", add)
  router.read("GET /members", list)
  router.read("GET /members/:id", show)
  router.write("PUT /members/:id", update)
  router.read("GET /seats/:date", list_seated)
  router.write("POST /members/:id/token", issue_token)
  router.write("DELETE /members/:id/token", revoke_token)
}

data MemberInput is Json { name: Name, terms: Terms }
data MemberView is Json { id: Text, name: Text, terms: List<Term>, former_names: List<FormerName> }

fn view(id: Str, member: Member) -> MemberView {
  MemberView { id, name: member.name, terms: member.terms, former_names: member.former_names }
}

fn check_seats(state: State, id: Str, member: Member) {
  if not keeps_votes_whole(state.votes, state.members.get(id), member) {
    fail refusals.of(:seats_relied_on)
  }
}

fn add(clerk: Staff<Text>, request: Request, input: MemberInput) -> Response {
  database.write(request, clerk, (state, tx) => {
    id = tx.new_id()
    member = Member { name: input.name, terms: input.terms }
    check_seats(state, id, member)
    state.members.insert(id, member)
    Created(view(id, member)).respond()
  })
}

fn list(_: SignedIn<Text>, request: Request, wanted: Paging) -> Listing<MemberView> {
  database.read(request, state => {
    listing(state.members.all().page(wanted.from, wanted.limit, (id, row) => some(view(id, row))))
  })
}

fn show(_: SignedIn<Text>, request: Request, id: Str) -> MemberView {
  database.read(request, state => view(id, error.found(state.members.get(id))))
}

fn update(clerk: Staff<Text>, request: Request, id: Str, input: MemberInput) -> Response {
  database.write(request, clerk, (state, tx) => {
    var member = error.found(state.members.get(id))
    member.rename(input.name, tx.user_id, tx.now)
    member.terms = input.terms
    check_seats(state, id, member)
    state.members.put(id, member)
    http.json_of(200, view(id, member))
  })
}

fn list_seated(
  _: SignedIn<Text>,
  request: Request,
  date: Date,
  wanted: Paging,
) -> Listing<MemberView> {
  database.read(request, state => {
    listing(state.members.all().page(wanted.from, wanted.limit, (id, member) => {
      if member.is_seated_on(date) { some(view(id, member)) } else { none }
    }))
  })
}

// The new token replaces any that the member had, and is shown only this once.
fn issue_token(clerk: Staff<Text>, request: Request, id: Str) -> Response {
  token = auth.new_token()
  hash = codec.hex(token.hash)
  response = database.write(request, clerk, (state, _) => {
    member = error.found(state.members.get(id))
    state.set_token(id, hash)
    Created(view(id, member)).respond()
  })

  response.with_token("token", token)
}

fn revoke_token(clerk: Staff<Text>, request: Request, id: Str) -> Response {
  database.write(request, clerk, (state, _) => {
    if not state.members.has(id) { fail error.not_found() }
    state.revoke_token(id)
    http.empty(204)
  })
}
