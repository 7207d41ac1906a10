// How a refusal is worded for the client.
import error { Error }
import json
import server/http { Request, Response }
import ./minutes { Refusal }
import ./roll { Miscount }

pub fn of(refusal: Refusal) -> Error { error.conflict("{refusal.message}", code: "{refusal}") }

pub fn of_miscount(miscount: Miscount) -> Error {
  match miscount {
    :counted_twice(id) => about_member(id, "counted_twice", "this member is counted twice")
    :not_seated(id) => about_member(id, "not_seated", "this member had no seat on that date")
    :not_counted(id) => about_member(id, "not_counted", "this seated member isn't counted")
  }
}

fn about_member(id: Str, take code: error.Sentence, message: Literal) -> Error {
  error.with_sentence(error.new(422, code: code), message, [("member", id)])
}

// Responds as the library does, but also names the member whom a miscount is about.
pub fn respond(request: Request, failure: Error) -> Response {
  (message, values) = failure.sentence() else return http.coded_errors(request, failure)
  var body = json.object().put("error", failure.client_code()).put("message", message)
  for (name, value) in values { body = body.put(name, value) }
  http.json(failure.status, body.finish())
}
