// Each way in which the register refuses a request, and how that's sent. The library words the
// rest, such as a 400 or a 404.
import error { Error }
import json
import server/http { Request, Response }
import ./roll { Miscount }

// Clients go by the code, which several refusals may share.
pub table Refusal     | status: u16 | code: Literal         | message: Literal {
  // Tokens, seats and meetings
  token_revoked       | 401         | "token_revoked"       | "token_revoked"
  seats_relied_on     | 409         | "contradicts_vote"    | "that would change who was seated for a vote that's already recorded"
  meeting_relied_on   | 409         | "contradicts_vote"    | "a recorded vote relies on this meeting"

  // Wording
  bad_length          | 409         | "bad_length"          | "minutes have 1 to 5,000 passages, and at most 1,000,000 bytes of text"
  no_such_passage     | 409         | "no_such_passage"     | "these minutes have never had a passage with that id"
  outdated            | 409         | "outdated"            | "that passage has changed since this was written"
  same_wording        | 409         | "no_change"           | "that's the wording that the passage already has"
  no_match            | 409         | "no_change"           | "nothing in these minutes matches that"
  respelled_too_long  | 409         | "bad_length"          | "a passage has at most 20,000 bytes of text, and minutes 1,000,000"

  // The stage that the minutes have reached
  already_drafted     | 409         | "already_drafted"     | "this meeting already has minutes"
  already_amended     | 409         | "already_amended"     | "an amendment has been adopted, so only votes can change these minutes"
  amendments_open     | 409         | "amendments_open"     | "an amendment to these minutes is still waiting for its vote"
  already_approved    | 409         | "already_approved"    | "these minutes are approved, so only a correction can change them"
  not_approved        | 409         | "not_approved"        | "these minutes are still a draft, so propose an amendment"

  // Proposing
  proposer_not_seated | 403         | "not_seated"          | "only a member who is seated today may propose"
  too_many_proposals  | 409         | "too_many_proposals"  | "you've made 200 on these minutes"
  over_allowance      | 409         | "over_allowance"      | "that would take your proposals past this month's allowance of text"

  // A vote's roll
  nobody_seated       | 409         | "nobody_seated"       | "nobody was seated then"
  counted_twice       | 422         | "counted_twice"       | "this member is counted twice"
  not_seated          | 422         | "not_seated"          | "this member had no seat on that date"
  not_counted         | 422         | "not_counted"         | "this seated member isn't counted"

  // A vote's subject
  already_decided     | 409         | "already_decided"     | "that proposal has already been voted on"
  version_changed     | 409         | "version_changed"     | "that version of the minutes is no longer the current one"
  cannot_lapse        | 409         | "cannot_lapse"        | "only open amendments sent since that meeting's date began can lapse, once each"

  // A vote's date
  meeting_not_held    | 409         | "meeting_not_held"    | "that meeting hasn't been held yet"
  not_a_later_meeting | 409         | "not_a_later_meeting" | "a correction needs a later meeting than the one that approved the minutes"
  later_minutes       | 409         | "out_of_order"        | "those minutes are of a later meeting"
  later_passage       | 409         | "out_of_order"        | "a later meeting put in that proposal's passage"
  later_wording       | 409         | "out_of_order"        | "the current wording was adopted at a later meeting than that"
  later_vote          | 409         | "out_of_order"        | "a later meeting has voted on these minutes"

  // Rectifying
  cannot_void         | 409         | "cannot_void"         | "this vote changed or approved minutes, or its proposal can't be opened again"
  already_void        | 409         | "already_void"        | "this vote is void"
  outcome_changed     | 409         | "outcome_changed"     | "that roll would change whether this vote carried"
  same_roll           | 409         | "no_change"           | "that's the roll that this vote already has"
  contradicts_vote    | 409         | "contradicts_vote"    | "those seats would leave this vote not adding up"
}

pub fn of(refusal: Refusal) -> Error {
  error.new(refusal.status, "{refusal.message}", code: "{refusal.code}")
}

// This also names the vote that's at fault.
pub fn of_vote(vote_id: Str, refusal: Refusal) -> Error { naming(refusal, [("vote", vote_id)]) }

// This names the member that's at fault, and the vote too if that's already recorded.
pub fn of_miscount(miscount: Miscount, vote_id: Str? = none) -> Error {
  (refusal, member_id) = match miscount {
    :counted_twice(id) => (Refusal.counted_twice, id)
    :not_seated(id) => (Refusal.not_seated, id)
    :not_counted(id) => (Refusal.not_counted, id)
  }

  var at_fault: List<(Text, Text)> = [("member", member_id)]
  if vote_id is some(vote) { at_fault.push(("vote", vote)) }
  naming(refusal, at_fault)
}

fn naming(refusal: Refusal, at_fault: [(Text, Text)]) -> Error {
  error.with_sentence(error.new(refusal.status, code: "{refusal.code}"), refusal.message, at_fault)
}

// Responds as the library does, but also names the member or the vote that's at fault.
pub fn respond(request: Request, failure: Error) -> Response {
  (message, values) = failure.sentence() else return http.coded_errors(request, failure)
  var body = json.object().put("error", failure.client_code()).put("message", message)
  for (name, value) in values { body = body.put(name, value) }
  http.json(failure.status, body.finish())
}
