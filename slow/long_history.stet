// Gives the built server a long history, and checks that the clerk can still change the seats and
// approve minutes. A change gets about a second of CPU, so neither may do much for each old row.
// It needs about 6 GB of memory, and as much disk. After `stet build`, run:
//
//     PROGRAM=tmp/main DATA=$(mktemp -d) PORT=8091 URL=http://127.0.0.1:8091 \
//       stet run slow/long_history.stet
import exec
import json
import web
import /test/built_server {
  about, add_meeting, add_member, as_clerk, as_member, carry, Made, replacement, seat_council,
  start, Term, TrueTerms,
}

// Returns whether a member can be added after ten years of a busy parliament's votes.
fn seats_after_many_votes(clerk: web.Client, members: [Text]) -> Bool {
  meeting = add_meeting(clerk, "2025-01-06")
  for _ in 0..40_000 {
    carry(clerk, meeting, json.object().put("type", "motion").put("text", "Rise"), members)
  }

  _ = add_member(clerk, "2026-01-01") catch e {
    Log.line("a member couldn't be added: {e}")
    return false
  }

  true
}

// Returns whether a rectification can give 20 members 100 terms each.
fn rectifies_seats(clerk: web.Client, members: [Text]) -> Bool {
  terms = List.filled(99, Term { from: "2030-01-01" }) + [Term { from: "2021-01-01" }]
  seats = members.first_items(20).map(member => TrueTerms { member, terms })
  body = json.object().put("reason", "Misdated").put("seats", seats).finish()
  _ = clerk.post_json<Made>("/rectifications", body) catch e {
    Log.line("the seats couldn't be rectified: {e}")
    return false
  }

  true
}

// Returns whether minutes can be approved once each member has spent their allowance on amendments
// that are now outdated.
fn approves_after_many_amendments(clerk: web.Client, members: [Text]) -> Bool {
  meeting = add_meeting(clerk, "2025-02-03")
  _ = clerk.post_json<json.RawJson>("/meetings/{meeting}/minutes", `{"passages":["Opened."]}`)

  wording: List<Text> = List.filled(4_900, "w")
  large = json.object().put("action", "replace").put("passage", 1).put("wording", wording).finish()
  for id in members {
    member = as_member(clerk, id)
    for _ in 0..10 {
      _ = member.post_json<Made>("/meetings/{meeting}/minutes/amendments", large)
    }
  }

  mover = as_member(clerk, members[0])
  rival = mover.post_json<Made>("/meetings/{meeting}/minutes/amendments", replacement(1, "Began."))
  carry(clerk, meeting, about("proposal", meeting).put("id", rival.id), members)
  carry(clerk, meeting, about("approval", meeting).put("version", 2), members) catch e {
    Log.line("the minutes couldn't be approved: {e}")
    return false
  }

  true
}

fn main() -> u8 {
  server = start()
  clerk = as_clerk()
  members = seat_council(clerk)
  can_seat = seats_after_many_votes(clerk, members) and rectifies_seats(clerk, members)
  can_approve = approves_after_many_amendments(clerk, members)
  _ = exec.stop(server, :kill, 0s)
  if can_seat and can_approve { 0 } else { 1 }
}
