// Has each of 1,000 members send 200 amendments to one long passage on the built server, adopts the
// first, and checks that the minutes can then be approved. The rest of the draft is 40 short
// passages, or 48 long ones. Each run needs about 5 GB of memory, and as much disk. After
// `stet build`, run this with `short` and then with `long`:
//
//     PROGRAM=tmp/main DATA=$(mktemp -d) PORT=8091 URL=http://127.0.0.1:8091 \
//       stet run slow/many_amendments.stet -- short
import exec
import json { Json }
import tasks
import web
import /test/built_server {
  about, add_meeting, as_clerk, as_member, carry, Made, replacement, seat_council, start,
}

data Minutes is Json { status: Text }

// Returns the ids of this member's amendments.
fn flood(clerk: web.Client, path: Url, member_id: Str) -> List<Text> {
  member = as_member(clerk, member_id)
  List.filled_by(200, _ => member.post_json<Made>("{path}/amendments", replacement(1, "x")).id)
}

fn approves(clerk: web.Client, passages: [Text]) -> Bool {
  members = seat_council(clerk)
  (march, april) = (add_meeting(clerk, "2026-03-02"), add_meeting(clerk, "2026-04-06"))
  path: Url = "/meetings/{march}/minutes"
  _ = clerk.post_json<Minutes>(path, json.object().put("passages", passages).finish())

  amendments = tasks.map(members, max_tasks: 16, id => flood(clerk, path, id))
  carry(clerk, april, about("proposal", march).put("id", amendments[0][0]), members)
  began = Clock.monotonic()
  carry(clerk, april, about("approval", march).put("version", 2), members)
  Log.line("the approval took {Clock.monotonic() - began}")
  clerk.get_json<Minutes>(path).status == "approved"
}

fn main() -> u8 {
  long = "word ".repeat(4_000)
  rest: List<Text> = match Env.args() {
    [size] if size == "short" => List.filled_by(40, at => "Item {at}.")
    [size] if size == "long" => List.filled(48, long)
    else => panic("pass short or long")
  }

  server = start()
  is_approved = approves(as_clerk(), [long] + rest)
  _ = exec.stop(server, :kill, 0s)
  if is_approved { 0 } else { 1 }
}
