// How a refusal is worded for the client.
import error { Error }
import json
import server/http { Request, Response }
import ./minutes { Refusal }
import ./roll { Miscount }

pub fn of(refusal: Refusal) -> Error { error.conflict("{refusal.message}", code: "{refusal}") }

// Two of the usual messages would mislead here.
pub fn of_respelling(refusal: Refusal) -> Error {
  message: Literal = match refusal {
    :no_change => "nothing in these minutes matches that"
    :bad_length => "a passage has at most 20,000 bytes of text, and minutes 1,000,000"
    else => refusal.message
  }

  error.conflict("{message}", code: "{refusal}")
}

// Why a rectification can't be made to a vote.
pub table VoteFault | message: Literal {
  nobody_seated     | "nobody was seated then"
  outcome_changed   | "that roll would change whether this vote carried"
  no_change         | "that's the roll that this vote already has"
  cannot_void       | "this vote changed or approved minutes, or its proposal can't be opened again"
  already_void      | "this vote is void"
  contradicts_vote  | "those seats would leave this vote not adding up"
}

pub fn of_vote(vote_id: Str, fault: VoteFault) -> Error {
  error.with_sentence(error.new(409, code: "{fault}"), fault.message, [("vote", vote_id)])
}

// A vote has an id only if it's already recorded.
pub fn of_miscount(miscount: Miscount, vote_id: Str? = none) -> Error {
  match miscount {
    :counted_twice(id) => about_member(id, vote_id, "counted_twice", "this member is counted twice")
    :not_seated(id) =>
      about_member(id, vote_id, "not_seated", "this member had no seat on that date")
    :not_counted(id) => about_member(id, vote_id, "not_counted", "this seated member isn't counted")
  }
}

fn about_member(id: Str, vote_id: Str?, take code: error.Sentence, message: Literal) -> Error {
  var at_fault: List<(Text, Text)> = [("member", id)]
  if vote_id is some(vote) { at_fault.push(("vote", vote)) }
  error.with_sentence(error.new(422, code: code), message, at_fault)
}

// Responds as the library does, but also names the member or the vote that's at fault.
pub fn respond(request: Request, failure: Error) -> Response {
  (message, values) = failure.sentence() else return http.coded_errors(request, failure)
  var body = json.object().put("error", failure.client_code()).put("message", message)
  for (name, value) in values { body = body.put(name, value) }
  http.json(failure.status, body.finish())
}
