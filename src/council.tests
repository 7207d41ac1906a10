// Helpers for the tests that run the real server on a simulated network, disk and clock. They all
// share one calendar: the council has sat since 2024, and a test begins at noon UTC on 2026-03-10.
import json
import time
import server/scenarios { Reply, TestClient, as_user, kill, move_clock, start }
import ./main
import ./roll { Roll }

const clerk_token = "a-long-token-for-the-clerk"

pub fn with_server(scene: fn()) {
  scenarios.run(main.main, settings: ["CLERK_TOKENS=carol:{clerk_token}"], () => {
    set_clock("2026-03-10T12:00:00Z")
    scene()
  })
}

pub fn set_clock(to: Str) {
  wanted = time.parse(to) else panic("that's a time")
  move_clock(wanted + 1ms - Clock.now())  // It may stop up to a millisecond short.
  expect wanted <= Clock.now() <= wanted + 2ms
}

// Kills the server, and starts it again on the same data.
pub fn restart() {
  kill()
  start([])
}

pub fn clerk() -> TestClient {
  as_user("carol").with_header("authorization", "Bearer {clerk_token}")
}

pub data Councillor { id: Text, client: TestClient }

pub const since_2024 = `[{"from":"2024-01-01","through":null}]`

pub fn member_json(name: Str, terms: Str) -> Text {
  "\{\"name\":{json.quote(name)},\"terms\":{terms}}"
}

// Adds a member, and signs them in.
pub fn add_member(name: Str, terms: Str = since_2024) -> Councillor {
  id = clerk().post("/members", member_json(name, terms)).text_at("id")
  Councillor { id, client: with_new_token(name, id) }
}

pub fn with_new_token(name: Str, member_id: Str) -> TestClient {
  as_user(name).with_login(clerk().post("/members/{member_id}/token", ""))
}

pub fn set_terms(member: Councillor, terms: Str) -> Reply {
  clerk().put("/members/{member.id}", member_json(member.client.name, terms))
}

// Returns the new meeting's id.
pub fn add_meeting(date: Str, title: Str = "Regular meeting") -> Text {
  clerk().post("/meetings", meeting_json(date, title)).text_at("id")
}

pub fn move_meeting(id: Str, date: Str, title: Str = "Moved") -> Reply {
  clerk().put("/meetings/{id}", meeting_json(date, title))
}

pub fn meeting_json(date: Str, title: Str) -> Text {
  json.object().put("date", date).put("title", title).finish()
}

pub data Council { ann: Councillor, bo: Councillor, cy: Councillor, others: List<Councillor> = [] }

pub fn seat_council() -> Council {
  Council { ann: add_member("Ann"), bo: add_member("Bo"), cy: add_member("Cy") }
}

pub fn Council.members(self) -> List<Councillor> { [@ann, @bo, @cy] + @others }

// Each member has a mark: y is for, n is against, ? is abstaining, and - is absent. Those past the
// last mark are left out.
pub fn Council.roll(self, marks: Str) -> Roll {
  members = @members()
  var roll = Roll {}
  for at, mark in marks.bytes {
    id = members[at].id
    match mark {
      'y' => roll.in_favor.push(id)
      'n' => roll.against.push(id)
      '?' => roll.abstaining.push(id)
      else => roll.absent.push(id)
    }
  }

  roll
}

// These are for a council of three.
pub fn Council.ayes(self) -> Roll { @roll("yyn") }
pub fn Council.tie(self) -> Roll { @roll("yn?") }
pub fn Council.all_for(self) -> Roll { @roll("yyy") }
pub fn Council.all_against(self) -> Roll { @roll("nnn") }

pub const motion = `{"type":"motion","text":"That the hall be painted"}`

pub fn vote_json(subject: Str, roll: Roll) -> Text {
  "\{\"subject\":{subject},\"roll\":{json.encode(roll)}}"
}

pub fn vote(meeting: Str, subject: Str, roll: Roll) -> Reply {
  clerk().post("/meetings/{meeting}/votes", vote_json(subject, roll))
}

// Enters a vote whose roll has these marks, and returns its id.
pub fn Council.enter(self, meeting: Str, subject: Str, marks: Str) -> Text {
  vote(meeting, subject, @roll(marks)).text_at("id")
}

pub fn shown_vote(id: Str) -> Reply { clerk().get("/votes/{id}") }

// Each of the seats is a member's id, and their terms as JSON.
pub fn rectification_json(
  rolls: [(Text, Roll)] = [],
  void: [Text] = [],
  seats: [(Text, Str)] = [],
  disputed: [Text] = [],
  reason: Str = "Misheard",
) -> Text {
  true_rolls = rolls.map(((id, roll)) => json.object().put("vote", id).put("roll", roll).finish())
  true_terms = seats.map(((id, terms)) => "\{\"member\":{json.quote(id)},\"terms\":{terms}}")
  fields = [
    "\"reason\":{json.quote(reason)}",
    "\"rolls\":[{true_rolls.join(",")}]",
    "\"void\":{json.encode(void)}",
    "\"disputed\":{json.encode(disputed)}",
    "\"seats\":[{true_terms.join(",")}]",
  ]

  "\{{fields.join(",")}}"
}

pub fn send_rectification(
  rolls: [(Text, Roll)] = [],
  void: [Text] = [],
  seats: [(Text, Str)] = [],
  disputed: [Text] = [],
) -> Reply {
  clerk().post("/rectifications", rectification_json(rolls, void, seats, disputed))
}

pub fn draft(meeting: Str, passages: [Str]) -> Reply {
  clerk().post("/meetings/{meeting}/minutes", json.object().put("passages", passages).finish())
}

// Returns the wording of the version in this field of the reply.
pub fn texts_at(reply: Reply, field: Str) -> List<Text> {
  List.filled_by(reply.int_at("{field}.passages.size"), at => {
    reply.text_at("{field}.passages.{at}.text")
  })
}

pub fn change(action: Str, passage: Int, wording: [Str] = []) -> Text {
  json.object().put("action", action).put("passage", passage).put("wording", wording).finish()
}

pub fn revise_draft(meeting: Str, body: Str) -> Reply {
  clerk().post("/meetings/{meeting}/minutes/revisions", body)
}

pub fn respelling_json(from: Str, to: Str) -> Text {
  json.object().put("from", from).put("to", to).finish()
}

pub fn send_respelling(meeting: Str, from: Str, to: Str) -> Reply {
  clerk().post("/meetings/{meeting}/minutes/respellings", respelling_json(from, to))
}

pub fn minutes_of(meeting: Str) -> Reply { clerk().get("/meetings/{meeting}/minutes") }
pub fn wording_of(meeting: Str) -> List<Text> { texts_at(minutes_of(meeting), "current") }

// Their ids are 1, 2 and 3.
const usual_passages: [Str] = ["Opened.", "Paid $50.", "Closed."]

// Adds a meeting that has the usual draft, and returns its id.
pub fn drafted_meeting(date: Str) -> Text {
  meeting = add_meeting(date)
  expect draft(meeting, usual_passages).status() == 201
  meeting
}

pub fn amend(member: Councillor, meeting: Str, body: Str) -> Reply {
  member.client.post("/meetings/{meeting}/minutes/amendments", body)
}

// Reads the proposal that's in this reply again.
pub fn reread(meeting: Str, proposed: Reply) -> Reply {
  clerk().get("/meetings/{meeting}/minutes/proposals/{proposed.text_at("id")}")
}

pub fn status_of(meeting: Str, proposed: Reply) -> Text {
  reread(meeting, proposed).text_at("status")
}

// The subject of a vote on the proposal that's in this reply.
pub fn on_proposal(meeting: Str, proposed: Reply) -> Text {
  id = proposed.text_at("id")
  json.object().put("type", "proposal").put("minutes_of", meeting).put("id", id).finish()
}

pub fn on_approval(meeting: Str, version: Int, lapsing: [Text]? = none) -> Text {
  var subject =
    json.object().put("type", "approval").put("minutes_of", meeting).put("version", version)
  if lapsing is some(ids) { subject = subject.put("lapsing", ids) }
  subject.finish()
}

pub fn correct(member: Councillor, meeting: Str, body: Str) -> Reply {
  member.client.post("/meetings/{meeting}/minutes/corrections", body)
}

pub fn is_conflict(reply: Reply, code: Str) -> Bool {
  reply.status() == 409 and reply.text_at("error") == code
}

// Whether it's this conflict, and names this vote as at fault.
pub fn blames(reply: Reply, code: Str, vote_id: Str) -> Bool {
  is_conflict(reply, code) and reply.text_at("vote") == vote_id
}

pub data Quarter { council: Council, january: Text, february: Text, march: Text }

// Seats the council, adds the three meetings that it has held this year, and drafts January's
// minutes.
pub fn first_quarter(passages: [Str] = usual_passages) -> Quarter {
  council = seat_council()
  january = add_meeting("2026-01-05", "January")
  expect draft(january, passages).status() == 201
  Quarter {
    council,
    january,
    february: add_meeting("2026-02-02", "February"),
    march: add_meeting("2026-03-02", "March"),
  }
}

pub fn later_opening() -> Text { change("replace", 1, ["Opened at 8."]) }
pub fn dearer_tea() -> Text { change("replace", 2, ["Paid $60 for tea."]) }
