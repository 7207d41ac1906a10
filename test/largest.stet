// Takes the longest minutes that are allowed through every stage on the built server, with a
// council of 1,000, and then reads them back after a kill. It also lapses as many amendments as one
// request can name, and makes the largest rectifications and the largest respellings.
import exec
import json { Json }
import settings
import web

pub data Made is Json { id: Text }
pub data Issued is Json { token: Text }
data Passage is Json { text: Text }
data Version is Json { version: Int, passages: List<Passage> }

data Minutes is Json {
  status: Text,
  disputed_votes: List<Text>,
  current: Version,
  original: Version?,
}

data Proposal is Json { status: Text }
data Roll is Json { against: List<Text> }
data TrueRoll is Json { vote: Text, roll: Roll }
data Term is Json { from: Text }
data TrueTerms is Json { member: Text, terms: List<Term> }
data Vote is Json { roll: Roll, void: Bool }

data Rectification is Json {
  reason: Text,
  rolls: List<TrueRoll>,
  void: List<Text>,
  seats: List<TrueTerms>,
}

data Listing is Json { items: List<Made> }

pub const clerk_token = "a-long-token-for-the-clerk"
const council_size = 1_000

// Starts the server, and waits until it says that it's ready.
pub fn start() -> exec.Child {
  program = settings.program("PROGRAM") else panic("PROGRAM isn't set")
  options = exec.Start {
    output: :pipe,
    error: :inherit,
    env: [exec.Variable { name: "CLERK_TOKENS", value: "carol:{clerk_token}" }],
    overrides: exec.any_environment(),
  }

  :started(server) = exec.start(program, options) else panic("the server didn't start")
  if Exec.stream(server, :output)?.next() is none { panic("the server didn't start") }
  server
}

pub fn signed_in(token: Str) -> web.Client {
  url = settings.url("URL") else panic("URL isn't set")
  web.Client { site: web.site(url), auth: web.bearer_from_secret(copy token, url) }
}

pub fn replacement(passage: Int, text: Str) -> Text {
  json.object().put("action", "replace").put("passage", passage).put("wording", [text]).finish()
}

pub fn add_meeting(clerk: web.Client, date: Str) -> Text {
  clerk.post_json<Made>("/meetings", json.object().put("date", date).put("title", "M").finish()).id
}

pub fn carry(clerk: web.Client, meeting: Str, take subject: json.Writer, members: [Text]) {
  body = json.object().object("subject", subject).object("roll", json.object().put("for", members))
  _ = clerk.post_json<Made>("/meetings/{meeting}/votes", body.finish())
}

pub fn about(kind: Str, meeting: Str) -> json.Writer {
  json.object().put("type", kind).put("minutes_of", meeting)
}

// Their ids and the roll come to nearly the 256 KiB that a request may have.
fn lapse_many(clerk: web.Client, members: [Text]) {
  meeting = add_meeting(clerk, "2025-03-03")
  path: Url = "/meetings/{meeting}/minutes"
  _ = clerk.post_json<Minutes>(path, `{"passages":["Opened."]}`)
  var late = List<Text>()
  for id in members.first_items(32) {
    member = signed_in(clerk.post_json<Issued>("/members/{id}/token", "\{}").token)
    for _ in 0..200 {
      late.push(member.post_json<Made>("{path}/amendments", replacement(1, "Began.")).id)
    }
  }

  carry(clerk, meeting, about("approval", meeting).put("version", 1).put("lapsing", late), members)
  last = clerk.get_json<Proposal>("{path}/proposals/{late[late.size - 1]}")
  if last.status != "lapsed" { panic("an amendment didn't lapse") }
}

// Drafts minutes that have this many copies of a passage, and expects each to become `expected`.
fn respell_all(clerk: web.Client, count: Size, text: Str, from: Str, to: Str, expected: Str) {
  path: Url = "/meetings/{add_meeting(clerk, "2025-05-05")}/minutes"
  draft = json.object().put("passages", List.filled(count, text)).finish()
  _ = clerk.post_json<Minutes>(path, draft)
  respelling = json.object().put("from", from).put("to", to).finish()
  passages = clerk.post_json<Minutes>("{path}/respellings", respelling).current.passages
  if passages.size != count or passages.any(passage => passage.text != expected) {
    panic("a respelling went wrong")
  }
}

fn respell_longest(clerk: web.Client) {
  // Each of the 1,000,000 bytes is a match.
  respell_all(clerk, 5_000, "\u{1}".repeat(200), "\u{1}", "\u{2}", "\u{2}".repeat(200))

  // The longest name is at nearly every offset, but stands by itself only at a passage's end.
  (run, from, to) = ("a".repeat(19_599), "a".repeat(400), "b".repeat(400))
  respell_all(clerk, 50, "{run} {from}", from, to, "{run} {to}")
}

// It names 1,000 votes and 20 members, and its rolls come to nearly the 8 MB that it may have.
fn largest_rectification(clerk: web.Client, members: [Text]) -> Rectification {
  path: Url = "/meetings/{add_meeting(clerk, "2025-04-07")}/votes"
  motion = json.object().put("type", "motion").put("text", "Rise")
  all_absent = json.object().put("absent", members)
  body = json.object().object("subject", motion).object("roll", all_absent).finish()
  votes = List.filled_by(1_000, _ => clerk.post_json<Made>(path, body).id)
  terms = List.filled(100, Term { from: "2021-01-01" })
  Rectification {
    reason: "r".repeat(4_000),
    rolls: votes[..225].map(vote => TrueRoll { vote, roll: Roll { against: members } }),
    void: votes[225..],
    seats: members.first_items(20).map(member => TrueTerms { member, terms }),
  }
}

// Disputes as many votes on one draft as a rectification may name.
fn dispute_many(clerk: web.Client, members: [Text]) {
  meeting = add_meeting(clerk, "2025-06-02")
  path: Url = "/meetings/{meeting}"
  _ = clerk.post_json<Minutes>("{path}/minutes", `{"passages":["Opened."]}`)
  (approval, noes) = (about("approval", meeting).put("version", 1), Roll { against: members })
  body = json.object().object("subject", approval).put("roll", noes).finish()
  votes = List.filled_by(1_000, _ => clerk.post_json<Made>("{path}/votes", body).id)
  dispute = json.object().put("reason", "Misheard").put("disputed", votes.reversed()).finish()
  _ = clerk.post_json<Made>("/rectifications", dispute)
  if clerk.get_json<Minutes>("{path}/minutes").disputed_votes != votes {
    panic("a dispute is lost")
  }
}

fn main() {
  var server = start()
  clerk = signed_in(clerk_token)
  var members = List<Text>()
  for _ in 0..council_size {
    members.push(
      clerk.post_json<Made>("/members", `{"name":"M","terms":[{"from":"2020-01-01"}]}`).id
    )
  }

  member = signed_in(clerk.post_json<Issued>("/members/{members[0]}/token", "\{}").token)
  (first, second) = (add_meeting(clerk, "2025-01-06"), add_meeting(clerk, "2025-02-03"))

  // That's 5,000 passages, and 1,000,000 bytes that each take six in JSON.
  var passages: List<Text> = List.filled(4_900, "\u{1}".repeat(200))
  passages.extend(List.filled(99, "\u{1}".repeat(1)))
  passages.push("\u{1}".repeat(19_901))
  draft = json.object().put("passages", passages).finish()
  _ = clerk.post_json<Minutes>("/meetings/{first}/minutes", draft)
  revision = replacement(1, "\u{2}".repeat(200))
  _ = clerk.post_json<Minutes>("/meetings/{first}/minutes/revisions", revision)

  amended = "\u{3}".repeat(19_901)
  amendment =
    member.post_json<Made>("/meetings/{first}/minutes/amendments", replacement(5_000, amended))
  carry(clerk, first, about("proposal", first).put("id", amendment.id), members)
  carry(clerk, first, about("approval", first).put("version", 3), members)

  corrected = "\u{4}".repeat(19_901)
  correction =
    member.post_json<Made>("/meetings/{first}/minutes/corrections", replacement(5_002, corrected))
  carry(clerk, second, about("proposal", first).put("id", correction.id), members)

  wanted = largest_rectification(clerk, members)
  rectification = clerk.post_json<Made>("/rectifications", json.encode(wanted))

  _ = exec.stop(server, :kill, 0s)
  server = start()
  minutes = member.get_json<Minutes>("/meetings/{first}/minutes")
  if minutes.current.passages[4_999].text != corrected { panic("the correction is lost") }
  if minutes.original?.passages[4_999].text != amended { panic("the original is lost") }
  draft_read = member.get_json<Version>("/meetings/{first}/minutes/versions/1")
  if draft_read.passages.map(passage => passage.text) != passages { panic("the draft is lost") }
  if member.get_json<Listing>("/meetings/{first}/votes").items.size != 2 { panic("a vote is lost") }

  if member.get_json<Rectification>("/rectifications/{rectification.id}") != wanted {
    panic("the rectification is lost")
  }

  if member.get_json<Vote>("/votes/{wanted.rolls[0].vote}").roll.against != members {
    panic("a true roll is lost")
  }

  if not member.get_json<Vote>("/votes/{wanted.void[0]}").void { panic("a vote isn't void") }

  lapse_many(clerk, members)
  respell_longest(clerk)
  dispute_many(clerk, members)
  if exec.stop(server, :term, 10s) is not :exited(0) { panic("the server didn't stop cleanly") }
}
