// Helpers for the scripts here and in slow/, which run the built server with a council of 1,000.
import exec
import json { Json }
import settings
import web

const council_size = 1_000
const clerk_token = "a-long-token-for-the-clerk"

// The reply to any request that adds something.
pub data Made is Json { id: Text }

data Issued is Json { token: Text }
pub data Term is Json { from: Text }
pub data TrueTerms is Json { member: Text, terms: List<Term> }

// Starts the server, and waits until it says that it's ready.
pub fn start() -> exec.Child {
  program = settings.program("PROGRAM") else panic("PROGRAM isn't set")
  options = exec.Start {
    output: :pipe,
    error: :inherit,
    env: [exec.Variable { name: "CLERK_TOKENS", value: "carol:{clerk_token}" }],
    overrides: exec.any_environment(),
  }

  :started(server) = exec.start(program, options) else panic("the server didn't start")
  if Exec.stream(server, :output)?.next() is none { panic("the server didn't start") }
  server
}

fn signed_in(token: Str) -> web.Client {
  url = settings.url("URL") else panic("URL isn't set")
  web.Client { site: web.site(url), auth: web.bearer_from_secret(copy token, url) }
}

pub fn as_clerk() -> web.Client { signed_in(clerk_token) }

// Issues this member a new token, and signs in with it.
pub fn as_member(clerk: web.Client, member_id: Str) -> web.Client {
  signed_in(clerk.post_json<Issued>("/members/{member_id}/token", "\{}").token)
}

pub fn add_member(clerk: web.Client, from: Str) -> Text {
  terms: List<Term> = [Term { from }]
  clerk.post_json<Made>("/members", json.object().put("name", "M").put("terms", terms).finish()).id
}

// Returns the members' ids.
pub fn seat_council(clerk: web.Client) -> List<Text> {
  List.filled_by(council_size, _ => add_member(clerk, "2020-01-01"))
}

pub fn replacement(passage: Int, text: Str) -> Text {
  json.object().put("action", "replace").put("passage", passage).put("wording", [text]).finish()
}

pub fn add_meeting(clerk: web.Client, date: Str) -> Text {
  clerk.post_json<Made>("/meetings", json.object().put("date", date).put("title", "M").finish()).id
}

pub fn carry(clerk: web.Client, meeting: Str, take subject: json.Writer, members: [Text]) {
  body = json.object().object("subject", subject).object("roll", json.object().put("for", members))
  _ = clerk.post_json<Made>("/meetings/{meeting}/votes", body.finish())
}

pub fn about(kind: Str, meeting: Str) -> json.Writer {
  json.object().put("type", kind).put("minutes_of", meeting)
}
