// Sends the built server the largest requests that are allowed, with a council of 1,000:
// - the longest minutes, through every stage, and the largest rectification, both of which are then
//   read back after a kill
// - an approval that lapses as many amendments as one request can name
// - the largest respellings
// - a dispute of as many votes as a rectification may name
import exec
import json { Json }
import web
import ./built_server {
  about, add_meeting, as_clerk, as_member, carry, Made, replacement, seat_council, start, Term,
  TrueTerms,
}

data Passage is Json { text: Text }
data Version is Json { version: Int, passages: List<Passage> }

data Minutes is Json {
  status: Text,
  disputed_votes: List<Text>,
  current: Version,
  original: Version?,
}

data Proposal is Json { status: Text }
data Roll is Json { against: List<Text> }
data TrueRoll is Json { vote: Text, roll: Roll }
data Vote is Json { roll: Roll, void: Bool }

data Rectification is Json {
  reason: Text,
  rolls: List<TrueRoll>,
  void: List<Text>,
  seats: List<TrueTerms>,
}

data Listing is Json { items: List<Made> }

// That's 5,000 passages, and 1,000,000 bytes that each take six in JSON.
fn longest_draft() -> List<Text> {
  var passages: List<Text> = List.filled(4_900, "\u{1}".repeat(200))
  passages.extend(List.filled(99, "\u{1}".repeat(1)))
  passages.push("\u{1}".repeat(19_901))
  passages
}

// The longest draft's last passage becomes each of these in turn.
const amended = "\u{3}".repeat(19_901)
const corrected = "\u{4}".repeat(19_901)

// Drafts, revises, amends, approves and corrects the longest minutes, and returns their meeting.
fn take_through_every_stage(clerk: web.Client, member: web.Client, members: [Text]) -> Text {
  (first, second) = (add_meeting(clerk, "2025-01-06"), add_meeting(clerk, "2025-02-03"))
  path: Url = "/meetings/{first}/minutes"
  _ = clerk.post_json<Minutes>(path, json.object().put("passages", longest_draft()).finish())
  _ = clerk.post_json<Minutes>("{path}/revisions", replacement(1, "\u{2}".repeat(200)))

  amendment = member.post_json<Made>("{path}/amendments", replacement(5_000, amended))
  carry(clerk, first, about("proposal", first).put("id", amendment.id), members)
  carry(clerk, first, about("approval", first).put("version", 3), members)

  correction = member.post_json<Made>("{path}/corrections", replacement(5_002, corrected))
  carry(clerk, second, about("proposal", first).put("id", correction.id), members)
  first
}

fn check_every_stage(member: web.Client, meeting: Str) {
  path: Url = "/meetings/{meeting}"
  minutes = member.get_json<Minutes>("{path}/minutes")
  if minutes.current.passages[4_999].text != corrected { panic("the correction is lost") }
  if minutes.original?.passages[4_999].text != amended { panic("the original is lost") }
  draft = member.get_json<Version>("{path}/minutes/versions/1")
  if draft.passages.map(passage => passage.text) != longest_draft() { panic("the draft is lost") }
  if member.get_json<Listing>("{path}/votes").items.size != 2 { panic("a vote is lost") }
}

// It names 1,000 votes and 20 members, and its rolls come to nearly the 8 MB that it may have.
fn largest_rectification(clerk: web.Client, members: [Text]) -> Rectification {
  path: Url = "/meetings/{add_meeting(clerk, "2025-04-07")}/votes"
  motion = json.object().put("type", "motion").put("text", "Rise")
  all_absent = json.object().put("absent", members)
  body = json.object().object("subject", motion).object("roll", all_absent).finish()
  votes = List.filled_by(1_000, _ => clerk.post_json<Made>(path, body).id)
  terms = List.filled(100, Term { from: "2021-01-01" })
  Rectification {
    reason: "r".repeat(4_000),
    rolls: votes[..225].map(vote => TrueRoll { vote, roll: Roll { against: members } }),
    void: votes[225..],
    seats: members.first_items(20).map(member => TrueTerms { member, terms }),
  }
}

fn check_rectification(member: web.Client, id: Str, sent: Rectification) {
  if member.get_json<Rectification>("/rectifications/{id}") != sent {
    panic("the rectification is lost")
  }

  if member.get_json<Vote>("/votes/{sent.rolls[0].vote}").roll != sent.rolls[0].roll {
    panic("a true roll is lost")
  }

  if not member.get_json<Vote>("/votes/{sent.void[0]}").void { panic("a vote isn't void") }
}

// Their ids and the roll come to nearly the 256 KiB that a request may have.
fn lapse_many(clerk: web.Client, members: [Text]) {
  meeting = add_meeting(clerk, "2025-03-03")
  path: Url = "/meetings/{meeting}/minutes"
  _ = clerk.post_json<Minutes>(path, `{"passages":["Opened."]}`)
  var late = List<Text>()
  for id in members.first_items(32) {
    member = as_member(clerk, id)
    for _ in 0..200 {
      late.push(member.post_json<Made>("{path}/amendments", replacement(1, "Began.")).id)
    }
  }

  carry(clerk, meeting, about("approval", meeting).put("version", 1).put("lapsing", late), members)
  last = clerk.get_json<Proposal>("{path}/proposals/{late[late.size - 1]}")
  if last.status != "lapsed" { panic("an amendment didn't lapse") }
}

// Drafts minutes that have this many copies of a passage, and expects each to become `expected`.
fn respell_all(clerk: web.Client, count: Size, text: Str, from: Str, to: Str, expected: Str) {
  path: Url = "/meetings/{add_meeting(clerk, "2025-05-05")}/minutes"
  draft = json.object().put("passages", List.filled(count, text)).finish()
  _ = clerk.post_json<Minutes>(path, draft)
  respelling = json.object().put("from", from).put("to", to).finish()
  passages = clerk.post_json<Minutes>("{path}/respellings", respelling).current.passages
  if passages.size != count or passages.any(passage => passage.text != expected) {
    panic("a respelling went wrong")
  }
}

fn respell_longest(clerk: web.Client) {
  // Each of the 1,000,000 bytes is a match.
  respell_all(clerk, 5_000, "\u{1}".repeat(200), "\u{1}", "\u{2}", "\u{2}".repeat(200))

  // The longest name is at nearly every offset, but stands by itself only at a passage's end.
  (run, from, to) = ("a".repeat(19_599), "a".repeat(400), "b".repeat(400))
  respell_all(clerk, 50, "{run} {from}", from, to, "{run} {to}")
}

// Disputes as many votes on one draft as a rectification may name.
fn dispute_many(clerk: web.Client, members: [Text]) {
  meeting = add_meeting(clerk, "2025-06-02")
  path: Url = "/meetings/{meeting}"
  _ = clerk.post_json<Minutes>("{path}/minutes", `{"passages":["Opened."]}`)
  (approval, noes) = (about("approval", meeting).put("version", 1), Roll { against: members })
  body = json.object().object("subject", approval).put("roll", noes).finish()
  votes = List.filled_by(1_000, _ => clerk.post_json<Made>("{path}/votes", body).id)
  dispute = json.object().put("reason", "Misheard").put("disputed", votes.reversed()).finish()
  _ = clerk.post_json<Made>("/rectifications", dispute)
  if clerk.get_json<Minutes>("{path}/minutes").disputed_votes != votes {
    panic("a dispute is lost")
  }
}

fn main() {
  var server = start()
  clerk = as_clerk()
  members = seat_council(clerk)
  member = as_member(clerk, members[0])

  meeting = take_through_every_stage(clerk, member, members)
  rectification = largest_rectification(clerk, members)
  made = clerk.post_json<Made>("/rectifications", json.encode(rectification))
  _ = exec.stop(server, :kill, 0s)
  server = start()
  check_every_stage(member, meeting)
  check_rectification(member, made.id, rectification)

  lapse_many(clerk, members)
  respell_longest(clerk)
  dispute_many(clerk, members)
  if exec.stop(server, :term, 10s) is not :exited(0) { panic("the server didn't stop cleanly") }
}
