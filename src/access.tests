// A member's token is the only secret that the register keeps.
import tasks
import server/scenarios { anonymous, checkpoint, count_writes_containing, wait }
import server/two_worlds
import ./council {
  add_member, amend, change, clerk, correct, Councillor, drafted_meeting, on_approval, vote,
  with_server,
}
import ./roll { Roll }

with scenarios

test "nobody else can tell whether a member's token still works" {
  set_time_limit(120s)
  two_worlds.run(with_server, worlds => {
    (ann, bo) = (add_member("Ann"), add_member("Bo"))
    (january, february) = (drafted_meeting("2026-01-05"), drafted_meeting("2026-02-02"))
    _ = vote(february, on_approval(january, 1), Roll { in_favor: [ann.id, bo.id] })
    for member in [ann, bo] {
      expect correct(member, january, change("strike", 1)).status() == 201
      expect amend(member, february, change("strike", 1)).status() == 201
    }

    _ = worlds.secretly(
      owner: ann.client,
      outsiders: [bo.client, anonymous()],
      () => clerk().delete("/members/{ann.id}/token"),
    )
  })
}

test "a token is shown once, and is never saved or logged" {
  with_server(() => {
    since = checkpoint()
    path = "/members/{add_member("Ann").id}/token"
    sender = clerk().with_header("idempotency-key", "k")
    token = sender.post(path, "").text_at("token")
    repeated = sender.post(path, "")
    expect repeated.text_at("error") == "already_done" and not repeated.contains(token)

    holder = anonymous().with_header("authorization", "Bearer {token}")
    expect holder.get("/members").status() == 200
    expect count_writes_containing(token) == 0 and since.places_reached(token).is_empty()
  })
}

test "nothing is saved with a token once it has been revoked" {
  with_server(() => {
    ann = add_member("Ann")
    meeting = drafted_meeting("2026-01-05")
    path = "/meetings/{meeting}/minutes/proposals"

    // Ann signs in with her headers, and her body only arrives after the token is revoked. After
    // a long wait the library turns her away itself, and after a short one `check_caller` does.
    (delay, refusal) = each((400ms, "token_revoked"), (4s, "unavailable"))
    slow = Councillor { ..ann, client: ann.client.with_slow_body(delay) }
    statuses = tasks.map_index(2, i => {
      if i == 0 {
        reply = amend(slow, meeting, change("strike", 1))
        if delay == 400ms {
          expect reply.status() == 401 and reply.text_at("message") == refusal
        }

        return reply.text_at("error")
      }

      wait(100ms)
      "{clerk().delete("/members/{ann.id}/token").status()}"
    })

    expect statuses == [refusal, "204"]
    expect clerk().get(path).int_at("items.size") == 0
  })
}
